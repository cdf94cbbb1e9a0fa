# Reviews

## 2027-01-08, at 770ea45

Two small bugs, both in the **Came back** column. I found no break of the three rules, no lost data
and no panic.

I read all the code and its claims, and tried these:

- About 3,000 changes of state from random presses in Chromium, with dead batteries, later cuts and
  ticks on Compare. After each press, a separate script checked the three rules, the marks and the
  names in the question. Each outage was reloaded at its end.
- Following the guide to the minute on over 17,000 generated plants of up to 25 machines, against what
  Prepare said, and on 9,000 small ones against a search of every order.
- Double clicks, double taps, a held Enter, full-width digits, odd years, a phone and the print layout.
- 200 machines, with roomy, tight and overloaded circuits, and with each relying on all later ones. No
  press took over 1.2 s, so I didn't meet the three or four seconds that README.md gives.

I didn't try another browser, or a device that loses its own power.

### Bugs

Both use TICKET.md's plant, and begin the same way. At 9:00, begin, report the cut and shut all five
down. At 9:10, press The power is back, and bring all five up.

1. **A machine that outlives a dead battery gets a wrong Came back time.** At 9:15 press The power is
   cut again, and say that Rack is dead. At 9:20 restart early, and bring up Switch and Server. At 9:30
   press PC 1 is up, and then Compare early.
   - Right: all three PCs came back at 9:10, since none has been off since then.
   - Seen, on Compare and in the report: PC 1 went dark at 9:00 and came back at **9:30**, so its ten
     minutes off read as thirty. PC 2 and PC 3 are "Running again", with no time at all.
2. **A missing machine is said to have come back.** Open Compare, and untick PC 3.
   - Right: its Came back is empty. README.md says that Compare "says when one came back only if it's
     up now".
   - Seen, on Compare and in the report:
     `PC 3,On,Off,Missing,"Mar 1, 2027, 9:00 AM","Mar 1, 2027, 9:10 AM"`.

### For the owner to decide

I saw each of these on the page. They may be deliberate, but could hurt. In 1 to 3, both batteries are
rated at 600 W with health 100%, nothing relies on anything, and every stop takes just its minutes.

1. **Following the guide can run out the battery that Prepare said would last.** A has 7 minutes, and B
   has 4. The machines are M1 (B, 300 W, 1 minute to stop), M2 (A, 300 W, 4), M3 (B, 200 W, 6) and M4
   (A, 200 W, 4). Prepare says that A won't last, and that B finishes with 29%. Cut the power as you
   begin. Once M1 is off, the guide changes sides, and A ends with 21% while B runs out. Its warnings
   change too, but anyone who prepared for A to fail prepared for the wrong battery.
2. **The guide can lose a battery that another order saves.** A and B each have 7 minutes. The machines
   are M1 (B, 100 W, 6), M2 (B, 300 W, 4) and M3 (A, 300 W, 6). The guide takes M3, M2, M1, and B runs
   out. M2, M3, M1 leaves 28% and 33%. It missed such an order in 41 of the 9,000 small plants.
3. **Beginning at Prepare's "Begin by" can finish after the cut.** Two go at once. A has 6 minutes, and
   B has 4. The machines are M1 (A, 100 W, 3), M2 (B, 300 W, 3), M3 (A, 200 W, 3), M4 (B, 200 W, 1), M5
   (A, 200 W, 2) and M6 (B, 100 W, 5). For a cut at 9:10, Prepare says to begin by 9:01. From the first
   presses the guide says "2 minutes late", and it ends at 9:12.
4. **The restart says nothing of a dead battery.** After Small dies, its PCs are "Ready to start" like
   any others. The first reminder to check their disks is on Compare, once they're running.
5. **A wrong It's dead can't be taken back after a reload,** since Undo is forgotten. Say that Small is
   dead, and reload. The guide offers Server, and the shutdown has no way to say that the PCs are on.
6. **Opening Compare skips the check of machines that lost what they need.** Say that Rack is dead,
   restart early, and bring up Switch and Server. You're asked to check the three PCs. Press Compare
   early, where they're ticked already, and go back: "Everything on the list is up."
7. **A corrected limit outlasts Abandon.** Mistype Main's as 30,000 W in the restart, and abandon the
   outage. The plant now has 30,000 W.
8. **A mistyped reading can leave a battery called weak.** In the tests' `line` plant, enter 9% for
   Rack, begin a stop, and correct it to 99%. The page says that Rack "is weak", and finishes with 62%.
