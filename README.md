# Factory Power-Down Guide

A web page that leads a technician through shutting down a factory's servers for a power cut, and
through bringing the same ones back. It has no server, and keeps everything in the browser. It never
touches a machine: you do each step, and tell the page.

It's written in Stet, whose pages are experimental. It has been tried only in Chromium.

    stet run --watch    # serves it at http://127.0.0.1:8080, with Node 22.15 or later
    stet test           # runs the tests, and with --scripts times the page in Chromium
    stet prove          # proves the claims
    stet release        # writes the site to site/dist

## Using it

The first visit has an example plant. **Watch a rehearsal** plays its outage in about a minute.

1. **Prepare.** Enter your circuits, batteries and machines, and tick those that are running. The page
   warns of weak or overloaded batteries, and tight circuits. Set **Machines at once** and the
   **Scheduled cut** with their pencils. Print the checklist, in case your own device dies.
2. **Shut down.** Follow the steps, and press **The power is cut** when it is. Each battery's minutes
   are recalculated as machines go dark. If its own display disagrees, enter that with its pencil.
   If you pressed late, say when the cut really was with the pencil beside the timer. If a battery
   gives out, press its **It's dead**.
3. **Restart.** In the same browser, press **The power is back**. Machines are offered as soon as
   what they rely on is up and their circuit has room. First tick on **Compare early** any machine that
   came on by itself, once it has finished starting.
4. **Compare.** Tick what you see running, and the page lists what differs from before. If you go back
   to the restart, it takes your ticks as the truth.

If the power goes again, press **The power is cut again**, in the restart or on Compare. The guide
leads another shutdown of whatever is running, and keeps the restart list. **Recharging isn't
counted:** each battery has what it had when the power came back, until you correct it with its pencil.

Host the page on HTTPS or on the device itself. After one visit, it then opens with no network. Over
plain HTTP a browser won't keep it, so leave it open, or you'll have only the checklist until the
switches are back.

### Several machines at once

**Machines at once** is a whole number from 1 to 200, and is 1 until you set it in Prepare. Whenever
fewer than that are shutting down, the first in rank that may be stopped goes next. The shutdown's
length, which batteries are weak, the forecasts, the charts and the rehearsal follow that timetable.

- The guide offers a machine for each free place, and one button shuts down all that it shows, or none.
  You report each off separately. An overdue machine keeps its place, and a starting one takes none.
- The number is advice, so you can still stop any machine that nothing running relies on. A change
  during a shutdown is for the rest of that outage only.
- The checklist gives each stop its minute, and names the machines that must be fully off first.

### The scheduled cut

You can set, change or clear this in Prepare, and in the first shutdown until you report the cut. It
changes no order and no battery figure, and rehearsals and later cuts ignore it.

- Prepare says when to begin, and the checklist gives clock times. Once that beginning has passed,
  Prepare says how late you'd finish, or that the cut has passed, and the checklist gives minutes.
- The shutdown says how many minutes you have to spare, or how late you'll finish and what would still
  be running. From the scheduled time on, it asks whether the power has been cut.
- Finishing a real outage clears it, and abandoning one keeps it.

Both settings are saved with the plant and in its file, and Undo takes back a change to either.

### A dead battery

Each battery has **It's dead** in a real shutdown, first or later, once you've reported the cut and
while any of its machines is running. It's on the battery's card, and on a phone also at the top, with
its minutes. It asks first, naming those machines. The guide never decides this by itself, even at 0%.

- They count as off from your yes, whether they were on, shutting down or starting. Their places are
  free, and the rest is planned afresh, including which batteries are weak. They count as steps done.
- The battery has a reading of 0% from then, just as if you'd entered it. The restart doesn't avoid it.
- Compare marks each of them **Lost power** beside its result, and the report has that in the same
  cell, as in "Running again (Lost power)". The mark lasts for the outage, and isn't a difference.
- A machine on another battery carries on as it was, even if it relied on one of them, directly or
  through others. You still have to shut it down, perhaps at its own console, and what it relies on
  stays on for it. The wiring says that it **lost what it needs**. If it's still on in the restart,
  it's treated like one that was found running: nothing that relies on it is started until it has all
  that it needs again, and you've said that it's up or ticked it on Compare.

One Undo takes all of it back.

### Limits

- When not everything fits, the guide doesn't always bring back the most machines. Starting one by hand
  overrules it.
- Setting the device's clock during an outage makes the batteries' figures wrong.
- A private window forgets everything when it's closed.
- A misspelt optional field in a hand-edited file is ignored.
- **Finish** forgets the Lost power marks, so download the report first.

## The rules, and what's proved

These are proved of the page's record of an outage, for any plant, any order of steps and any number
of cuts. They're only as true of the real machines as what you enter and report. The screen itself is
only tested: that it shows what the record says, that each press is recorded with the right machine and
time, and that the browser saves it.

- **No machine is switched off while a running one relies on it,** or is reached through it. One that
  is starting, or still shutting down, counts as running. Nor does the guide start a machine before all
  that it needs is up. Your own reports are believed even when others rely on the machine: that it's
  unticked on Compare, that it didn't start, or that its battery is dead.
- **Simultaneous starts never exceed a circuit's entered limit.** While anything on a circuit is
  starting, the starting watts plus the watts already running there are within the limit. Each machine
  counts toward its battery's circuit. One that came on by itself counts only once you've ticked it on
  Compare, and at its running watts. Correcting a limit changes only that circuit's, and to the figure
  given.
- **The restart list has exactly the machines that were on beforehand,** once each. No step changes
  that roll call, and the guide can't start a machine that was off.
- **The guide's offers keep to Machines at once.** It never offers more stops than there are free
  places, and never leaves a place free while a machine could be stopped. It offers only machines that
  nothing running relies on. The button for several stops all of its machines or none, and no others.
- **Nothing else holds you up.** A stop in the shutdown, or a start in the restart, is allowed whenever
  those rules are kept and Compare isn't open, except that a machine has to finish starting before it's
  stopped. A real restart can always be cut again.
- **Neither another cut nor moving a cut earlier raises a battery's charge.** When the power comes back,
  each battery keeps just what it had. A cut is corrected to just the time given, and that's refused
  if it's after a battery's latest reading in that cut, or before the power last came back. That the
  charge itself is right is only tested, and so is all this in a restart that an earlier version saved.
- **A dead battery takes only its own machines.** You can say that one is dead during any real cut,
  while one of its machines is running, and it takes a yes. Its running machines are then off, and it
  has a reading of 0%. No machine on another battery is counted as off, each stop or start there carries
  on, and every other battery has the charge that it had. That the question names the right machines,
  and that the rest is planned afresh, are only tested.
- **A machine is marked Lost power exactly when it was running as you said that its battery was dead.**
  An outage begins with no marks, and only Undo takes one away.
- **A machine's Came back time changes only if it goes dark again,** or you use Undo. It's given one
  only while it's counted as up, and that's the time of your report. Compare has none for it while it's
  unticked, and the same one once it's ticked again. That it gets one the first time that it's up is only
  tested, and so are the times in a rehearsal, and in an outage that an earlier version saved.
- **A real outage isn't overwritten.** Beginning another, rehearsing and editing the plant all leave it
  alone. It's forgotten only when you finish with both roll calls matching, answer yes to a question,
  or undo its beginning while every machine is still on and the power isn't cut. Which question is asked,
  and which earlier value Undo picks, are only tested.
- **What you entered isn't lost unseen.** An edit never overwrites or removes what another tab has
  added or changed since you began it. Saving a form never brings back a machine, battery or circuit
  that another tab has removed, though opening a file gives you all that's in it. Only an edit or Undo
  changes the machines and batteries. That an edit changes just what you asked, and that forms for
  different things work side by side, are only tested. A circuit's limit that you correct in a real
  outage does change the plant, even if you abandon that outage.
- **The settings change only as described above.** A change to Machines at once in a shutdown lasts
  through later cuts, and leaves the plant's number alone. Scheduling the cut changes nothing else
  that's saved. Finishing a real outage clears the schedule, and abandoning one keeps it. When the
  schedule can be changed is only tested, and it isn't proved that other edits leave the settings alone.

Given when the shutdown would end, it's proved that the time to begin and the minutes to spare or late
are right, and rounded as they should be. That end is a forecast, and with several at once the guide
can take longer than Prepare said. Which machines would still be running is only tested.

It's also proved that Compare counts a machine as different exactly when its tick differs from the roll
call, and that a battery's time left is its energy divided by its load, rounded down. Prepare warns of
every battery that's above its rated load, and gives both loads. Adding up a battery's load, there and
in the shutdown, is only tested.

These are checked as the page runs:

- **The checklist,** each time that it's made. One that fails isn't shown. It's proved that one which
  passes keeps the first three rules above, if you follow its restart one machine at a time. Its minutes
  keep to Machines at once, and leave no place free that a machine could take. Each stop names every
  running machine that relies directly on that one or is reached through it, so waiting for them is safe
  however late they are. That the planned orders do pass is only tested, and so is that a machine
  marked "no room" really has none. Paper can't know of a machine that starts by itself.
- **A saved outage,** each time that it's read. It's refused if it breaks one of those three rules, has
  a machine on the wrong circuit or on none, or doesn't have its plant's roll call. The page then says
  so, and keeps the plant.

These are only tested. The generated plants have up to seven machines, five batteries and three
circuits. The generated outages have up to four cuts, with readings, late and corrected cuts,
overlapping stops, changed numbers, corrected limits, failed starts, dead batteries, early restarts and
ticks on Compare.

- That the guide gets to the end. From any point in those outages, following it switches everything
  off, and brings everything back whenever a search of every order can. Otherwise no order brings back
  the same machines and another too.
- That the restart doesn't change sides. After a full shutdown, if you start only what's offered and
  every start works, just the checklist's machines come back. From any other point, the same machines
  come back whichever offer you take first. Both are tried with every order of the offers.
- Each battery's energy and load, which are compared with a meter.
- That in Prepare, several at once never take longer, or run out more batteries, than one at a time.
- The times of the later steps on screen, which are compared with a plain planner's.
- Which machines are brought forward. The order is compared with a plain planner's. One at a time, a
  machine that's alone on the only weak battery goes dark as soon as it can, a first plan runs out no
  more batteries than the usual order, and no other first step would spare the most urgent battery, if
  the rest kept their order. At any number it isn't always the best order there is, and can let a
  battery run out that another order would save. If one has to run out, the guide can change which as
  it goes, even to one that Prepare said would last.
- Speed. With 200 machines, each on its own weak battery, a press takes up to about a second and a
  half in Chromium, with one at a time or several. The scripts in test/ fail at four seconds. They leave
  out a slower plant, where each machine relies on all that were entered after it. A press in its
  restart takes three or four seconds.
- Refusing a plant that has a ring of reliance or a loose end.
- That a tap in a diagram works on just its own control. That's tried with Chromium's touch emulation,
  and hasn't been on a real phone.
- All that's drawn, including the checklist's names, and saving, files, Undo and opening offline.

## Where the brief was silent

- A circuit's limit is in watts, and not a number of starts. Take off it what the batteries draw as
  they recharge. A battery's own output limit isn't checked.
- In the restart, a limit can be corrected to less than the circuit carries, which stops any more starts
  there. That has to wait until nothing on it is starting.
- Every machine is on one battery, and a plant has at most 200 machines. Batteries have no limit.
- A battery holds its rated watts × rated minutes × health, and is full at the first cut. Real ones do
  worse than that above their rated load, so Prepare and the shutdown warn while one carries more. That
  blocks nothing, and changes no figure.
- The usual order is line PCs, servers, storage and then switches, each after whatever relies on it.
- A battery is weak if it would end with under 25%. Its machines, and those that rely on them, then go
  first, unless that would do the other batteries more harm. A machine isn't counted as off until you
  say so, even if its battery should be empty.
- With several at once, if the ranking for one at a time would run out fewer batteries, that's used,
  less the batteries that it doesn't help to favor. Where very many are weak (from about 20, with 200
  machines), an estimate proposes each one's rank, and the timetable only judges that.
- As at 1, the guide plans afresh at each step. Now and then it finds a ranking that's easier on a weak
  battery, and with several at once that can take longer than Prepare said. Changing the number also
  works out afresh which batteries are weak.
- The forecasts, and the minutes to spare, suppose that an overdue machine goes off now. Once every
  machine is dark, the minutes to spare count down to the cut.
- The scheduled cut is saved as a moment, so a device in another time zone shows it by its own clock.
  Its times have 24 hours. **Finish anyway** clears it too, and **Abandon** keeps it as last changed.
- A start that fits now, but would leave no room for a later one, is held back, and can be overruled.
  A machine that can't fit at all stays on the list, with the reason.
- When not everything fits, room goes to the checklist's machines first, as far as they still fit after
  a start of your own or a tick on Compare. After a corrected limit, that's the checklist that the new
  limit would give.
- After Compare, a machine that you unticked is offered again. One that you ticked counts at its running
  watts, so let it finish starting first. If it was off beforehand, or lacks something that it needs,
  it's shown as found running (a *stray*, in the code), and nothing that relies on it is started. Once
  it has what it needs, you're asked to check that it's up.
- A shutdown can't begin while a machine is ticked as running and one that it needs isn't.
- Pointing at a machine in a diagram, or tapping it, marks what it relies on and names those at the
  top, and moves nothing. Room is kept there for the longest list, and one over ten lines scrolls.
- Undo is forgotten on a reload, or when another tab changes something. A yes is ignored if another
  tab has changed the outage since the question, and an edit is refused if it would overwrite another
  tab's change, or if its machine, battery or circuit is no longer there.
- A cut is timed from the press, until you correct it to between 0 and 1,440 minutes ago. Each machine
  then counts from that time until you reported it off, and a battery with a reading still goes by it.
  Moving a cut later works out afresh which batteries are weak.
- If a later cut is put before a machine was restarted, that machine still counts from the cut, and at
  its starting watts while it was starting. That errs toward less charge.
- In a later shutdown, a machine that's starting, and what it relies on, are planned for once it should
  be up, and the others go meanwhile. Choosing which batteries go first supposes that this wait delays
  no other machine, though the figures shown count it in full. A start that failed is offered afresh in
  the next restart. A rehearsal has one cut.
- Compare has the latest time that each machine went dark, which may be when your untick took effect.
  **Came back** is when the guide first counted it as up after that. Losing what it needs, or being
  checked again, doesn't change it. One that's found running, or finishes starting, without what it
  needs isn't up until it has that and has been checked.
- An outage that an earlier version saved keeps its Came back times if its restart was plain: one cut,
  nothing dark since the power came back, and nothing ticked before what it needs. Otherwise the cell is
  empty for each machine that was already running.
- A restart that an earlier version saved doesn't say when the power came back. A machine that stayed on
  is counted until the first was restarted, or else until your next report.

## The code

site/src/rules has the rules and the planners, with no state or markup. Start at outage.stet, whose
type carries the three rules. shutdown.stet ranks the machines, and timetable.stet gives them their
times. checklist.stet and pacing.stet have the rules for paper, and saved.stet has what's saved and how
it may change. site/src/state.stet keeps that in the browser, and site/src/views has the screens.

The page uses Stet's look, icons, data table, dialogs, tabs, menus, tooltips, toasts, MultiSelect, file
button and undo. It leaves out these:

- extra/tree_view and extra/zoomable, since the wiring has to show every cable at once, and reflows to
  fit a phone.
- extra/sortable, since the orders are worked out, and dragging could only make them unsafe.
- extra/panes, since the two columns scroll as one page.
- widgets/shortcuts, since a stray key mustn't report a machine as off.
