# Reviews

## 2027-01-08, at 770ea45

Two small bugs, both in the **Came back** column. I found no break of the three rules, no lost data
and no panic.

I read all the code and its claims, and tried these:

- About 3,000 changes of state from random presses in Chromium, with dead batteries, later cuts and
  ticks on Compare. After each press, a separate script checked the three rules, the marks and the
  names in the question. Each outage was reloaded at its end.
- Following the guide to the minute on over 17,000 generated plants of up to 25 machines, against what
  Prepare said, and on 9,000 small ones against a search of every order.
- Double clicks, double taps, a held Enter, full-width digits, odd years, a phone and the print layout.
- 200 machines, with roomy, tight and overloaded circuits, and with each relying on all later ones. No
  press took over 1.2 s, so I didn't meet the three or four seconds that README.md gives.

I didn't try another browser, or a device that loses its own power.

### Bugs

Both use TICKET.md's plant, and begin the same way. At 9:00, begin, report the cut and shut all five
down. At 9:10, press The power is back, and bring all five up.

1. **A machine that outlives a dead battery gets a wrong Came back time.** At 9:15 press The power is
   cut again, and say that Rack is dead. At 9:20 restart early, and bring up Switch and Server. At 9:30
   press PC 1 is up, and then Compare early.
   - Right: all three PCs came back at 9:10, since none has been off since then.
   - Seen, on Compare and in the report: PC 1 went dark at 9:00 and came back at **9:30**, so its ten
     minutes off read as thirty. PC 2 and PC 3 are "Running again", with no time at all.
2. **A missing machine is said to have come back.** Open Compare, and untick PC 3.
   - Right: its Came back is empty. README.md says that Compare "says when one came back only if it's
     up now".
   - Seen, on Compare and in the report:
     `PC 3,On,Off,Missing,"Mar 1, 2027, 9:00 AM","Mar 1, 2027, 9:10 AM"`.

### For the owner to decide

I saw each of these on the page. They may be deliberate, but could hurt. In 1 to 3, both batteries are
rated at 600 W with health 100%, nothing relies on anything, and every stop takes just its minutes.

1. **Following the guide can run out the battery that Prepare said would last.** A has 7 minutes, and B
   has 4. The machines are M1 (B, 300 W, 1 minute to stop), M2 (A, 300 W, 4), M3 (B, 200 W, 6) and M4
   (A, 200 W, 4). Prepare says that A won't last, and that B finishes with 29%. Cut the power as you
   begin. Once M1 is off, the guide changes sides, and A ends with 21% while B runs out. Its warnings
   change too, but anyone who prepared for A to fail prepared for the wrong battery.
2. **The guide can lose a battery that another order saves.** A and B each have 7 minutes. The machines
   are M1 (B, 100 W, 6), M2 (B, 300 W, 4) and M3 (A, 300 W, 6). The guide takes M3, M2, M1, and B runs
   out. M2, M3, M1 leaves 28% and 33%. It missed such an order in 41 of the 9,000 small plants.
3. **Beginning at Prepare's "Begin by" can finish after the cut.** Two go at once. A has 6 minutes, and
   B has 4. The machines are M1 (A, 100 W, 3), M2 (B, 300 W, 3), M3 (A, 200 W, 3), M4 (B, 200 W, 1), M5
   (A, 200 W, 2) and M6 (B, 100 W, 5). For a cut at 9:10, Prepare says to begin by 9:01. From the first
   presses the guide says "2 minutes late", and it ends at 9:12.
4. **The restart says nothing of a dead battery.** After Small dies, its PCs are "Ready to start" like
   any others. The first reminder to check their disks is on Compare, once they're running.
5. **A wrong It's dead can't be taken back after a reload,** since Undo is forgotten. Say that Small is
   dead, and reload. The guide offers Server, and the shutdown has no way to say that the PCs are on.
6. **Opening Compare skips the check of machines that lost what they need.** Say that Rack is dead,
   restart early, and bring up Switch and Server. You're asked to check the three PCs. Press Compare
   early, where they're ticked already, and go back: "Everything on the list is up."
7. **A corrected limit outlasts Abandon.** Mistype Main's as 30,000 W in the restart, and abandon the
   outage. The plant now has 30,000 W.
8. **A mistyped reading can leave a battery called weak.** In the tests' `line` plant, enter 9% for
   Rack, begin a stop, and correct it to 99%. The page says that Rack "is weak", and finishes with 62%.

## 2027-01-08, a second look, at 90bd64c

Three bugs. The worst is that on a phone, a tap on one machine can take another off the roll call. I
saw no stop or start that broke the three rules, and no panic. The two bugs above are still open.

I read the code again, and tried the released site in Chromium where the first review didn't:

- Taps on an emulated phone, long and Japanese names, keys during Japanese input, and odd numbers in
  the forms.
- Two tabs with forms open, a frozen tab, and going back to the page.
- Killing the browser eight times, mostly just after a press, which lost nothing. Full storage, which is
  warned of. Opening while the server hangs, drops the connection or answers 404, 502 or 503.
- Plant files that are cut short, doubled or edited, and names like `=1+1` in the report.
- Tokyo's and New York's clocks, a schedule across midnight, and rehearsals of up to 200 machines.
- The checklist and the restart on 1,539 generated plants of up to 13 machines with tight circuits,
  against a search of every order. Whenever all could come back, they did.

I didn't try a real phone, or another browser. Killing a browser isn't the same as cutting its power.

### Bugs

1. **On a phone, a tap in Prepare's diagram can do nothing, or change the wrong machine.** Both cases
   use Chromium's touch emulation, with the machine scrolled to the middle of the screen. Which
   machines are hit depends on the width and the names, and perhaps the font.
   - At 390 × 844, on the example plant, tap the middle of Drawing archive's tick. It should be
     unticked. It stayed ticked through nine taps, while Core switch's worked every time.
   - At 360 × 844, take TICKET.md's plant, add six servers on Rack called "Production server 1" to
     "Production server 6", and have PC 3 rely on them too. Reload, and tap the middle of PC 3's tick.
     PC 3 should be unticked. **PC 2 was unticked instead,** and PC 3 stayed ticked. Unless that's
     noticed, a running machine is left out of the shutdown and the restart list. A tap on PC 3's
     pencil opened PC 2's form at 390 wide. With seven such servers, neither control did anything.

   The tick on the Machines tab did work for Drawing archive.
2. **When not everything fits, the restart can change sides, and leave a machine off for nothing.**
   Circuit A's limit is 1,700 W, and B's is 1,200 W. Each has one battery with plenty of charge. Enter
   these in this order, each with 1 minute to stop and to start:

   | Machine | Circuit | Running | Starting | Relies on |
   |-|-|-|-|-|
   | M1 | A | 400 W | 1,600 W | |
   | M2 | B | 200 W | 400 W | |
   | M3 | A | 400 W | 1,600 W | |
   | M4 | B | 400 W | 1,200 W | M1 |

   Shut all four down, and press The power is back. The guide offers M3 and M2 together. Start M2
   first, and go on following it.
   - Right: M2 and M3 come back, as Prepare and the checklist said, or else M1, M4 and M2 do. README.md
     says that if the guide can't bring everything back, "no order brings back the same machines and
     another too".
   - Seen: M3's offer is withdrawn, and the guide offers M1, which the checklist marks "no room, don't
     start". It ends with only M1 and M2 up. Starting M1, M4 and M2 by hand brings back those and M4.

   The screen and the checklist brought back different machines in 7 of the 1,539 plants.
3. **A form that was left open takes back another tab's removal, with no warning.** With TICKET.md's
   plant, open Edit PC 3. In a second tab, remove PC 3. Press Save in the first.
   - Right: it's refused. README.md calls it proved that "an edit never overwrites or removes what
     another tab has changed since you began it".
   - Seen: PC 3 is back in both tabs, ticked as running, and on the checklist. A removed battery comes
     back too. If the second tab opened another plant's file instead, PC 3 is added to that plant, fed
     by and relying on whatever has the same ids there. Mine relied on that plant's Oven.

The first review's bug 1 needs no dead battery. After its opening steps, untick Server on Compare at
9:20, go back, and start it. Say at 9:30 that the PCs are up. They "came back" at 9:30, and not 9:10.

### For the owner to decide

1. **The guide can give up a whole line to start one spare.** Circuit A has 1,500 W, and M1 and M5 on it
   each run at 400 W and start at 1,200 W. M2 to M4 have ample room on another circuit, and rely on M1.
   The guide starts only M5, and the checklist marks the other four "no room", though all four could
   come back in its place. In 35 of the 1,539 plants, another order brought back more than the checklist.
2. **A private window is told "This browser will remember what to restart".** The check that the page
   suggests, in a new tab with no network, passes too. But such a window forgets all when it's closed,
   and once a shutdown has begun there's no way to save a file or print the checklist.
3. **Setting the device's clock back refills the batteries.** After TICKET.md's shutdown on battery,
   Rack has 68% and Small 79%. Put the clock back an hour, and both show 100%. Press The power is back,
   and they still begin the next cut full, even with the clock put forward again.
4. **Finish drops the Lost power marks without asking,** if there are no differences. The panel with
   that button says "The plant is as you left it", and nothing of disks to check. Only Undo, before a
   reload, gets the list back.
5. **Two machines can look just alike.** "pc 1" is refused beside "PC 1", but the same name with two
   spaces is accepted, and both are shown as "PC 1".
6. **A misspelt field in a hand-edited file is dropped silently.** With `relies-on` for `relies_on`, the
   plant opens with no warning, and its PCs rely on no server.
