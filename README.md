# Factory Power-Down Guide

When a factory cuts its power for an inspection, its servers have to be shut down in the right order
before their batteries run out, and then brought back without tripping a breaker. This web page leads
a technician through both. It never touches a machine: you do each step, and tell the page. It has no
server, and keeps everything in the browser.

You begin by entering your **plant**, which is your circuits, the batteries plugged into them, and the
machines on each battery. A machine **needs** the machines that it relies on, and the network switch
that it's reached through. You then tick the machines that are running, and those ticks are the **roll
call**. A battery is **weak** if it would end the shutdown with under 25% of its charge. An **outage**
lasts from the start of the shutdown until you finish or abandon it, and the guide keeps three rules
throughout:

1. No machine is switched off while a running one needs it, or started before all that it needs is up.
   A machine that's starting or shutting down counts as running.
2. While anything on a circuit is starting, the starting watts and the running watts there are
   together within the limit that you entered.
3. The restart list has exactly the machines on the roll call, once each, and the guide starts no
   other.

## Running it

The page is written in Stet, and needs Node 22.15 or later to serve it.

    stet run --watch    # serves it at http://127.0.0.1:8080
    stet test           # runs the tests, and with --scripts times the page in Chromium
    stet prove          # proves the claims
    stet release        # writes the site to site/dist

For real use, host site/dist on HTTPS or on the device itself. After one visit, it then opens with no
network.

## One outage, from start to finish

A first visit shows an example plant. You needn't wait for any of its machines, so this takes a few
minutes. To see an outage played for you in about a minute instead, press **Watch a rehearsal**.

1. **Prepare.** The page says that 11 of 12 machines are running, and that the shutdown takes 18 min
   and the restart 16 min. Line-side UPS is weak, but the guide brings its machines forward, so it
   finishes with 63%.
2. Open **Checklist**, which you'd print in case your own device died. It begins with Vision
   inspection at minute 0 and Press line PC at minute 2, and ends with Core switch at minute 17.
3. Press the pencil beside **Machines at once**, enter 3, and press **Recalculate**. The shutdown now
   takes 9 min, and every battery should last. Press line PC, Andon board and Lot tracing go at minute
   0, and Core switch at minute 8.
4. **Shut down.** Press **Begin the shutdown**, and then **The power is cut**. Press **Shut down these
   3** as you'd give the commands, and **Press line PC is off** when that one has gone dark. Its
   battery's minutes are worked out afresh, and the guide offers another machine. Go on until it says
   "Every machine is dark."
5. **Restart.** Press **The power is back**. Press **Start Core switch**, and then **Core switch is
   up**. Go on until the guide says "Everything on the list is up."
6. **Compare.** Press **Compare with before**. On a real floor you'd now correct the ticks to match
   what you see. They match already, so the page says "The plant is as you left it." Press **Finish**.

## The rules

### The plant

- Every machine is on one battery, and counts toward that battery's circuit. A plant is refused if its
  machines need each other in a ring, or if it refers to something that isn't there.
- A circuit's limit is in watts, so take off it what the batteries draw as they recharge. Prepare
  warns of tight circuits and weak batteries.
- A shutdown can't begin while a machine is ticked as running and one that it needs isn't.
- Pointing at a machine in a diagram, or tapping it, marks what it needs and names those at the top.
  Room is kept there for the longest list, so nothing moves, and a list of over ten lines scrolls.

### Batteries

- A battery holds its rated watts × rated minutes × health, and is full at the first cut. Its time
  left is its energy divided by the load still attached, rounded down.
- If its own display disagrees during a cut, enter that **reading** with its pencil.
- Prepare and the shutdown warn while a battery carries more than its rated load, and give both loads.
  The warning blocks nothing.

### The shutdown

- The usual order is line PCs, servers, storage and then switches, each after whatever needs it. A
  weak battery's machines, and those that need them, go first, unless that would do the other
  batteries more harm.
- **Machines at once** is a whole number from 1 to 200, and is 1 until you set it. Whenever fewer than
  that are shutting down, the first in order that may be stopped goes next. The shutdown's length,
  which batteries are weak, the forecasts, the charts and the rehearsal all follow that timetable. A
  change during a shutdown lasts for the rest of that outage only.
- The guide offers a machine for each free place, and one button stops all that it shows, or none. You
  report each off separately. An overdue machine keeps its place, and a starting one takes none. The
  number is advice, so you can still stop any machine that nothing running needs.
- With several at once, if the batteries' order for one at a time would run out fewer of them, the
  guide uses that, less the batteries that it doesn't help to favor.
- The guide plans afresh at each step, and supposes that an overdue machine goes off now. Which
  batteries are weak is worked out afresh when you change the number, move the cut later or say that
  one is dead.

### The time of a cut

- A cut is timed from when you press **The power is cut**. The pencil beside the timer corrects that
  to between 0 and 1,440 minutes ago, but not to after a reading in that cut, or to before the power
  last came back. Each machine then draws from that time until you reported it off, and a battery with
  a reading still goes by it.
- If the power goes again, press **The power is cut again**, in the restart or on Compare. The guide
  leads another shutdown of whatever is running. Each battery has what it had when the power came
  back.
- In that shutdown, a machine that's starting has to finish first. It and what it needs are planned
  for once it should be up, and the others go meanwhile.
- If a later cut is put before a machine was restarted, that machine still draws from the cut, and at
  its starting watts while it was starting. That errs toward less charge.

### The scheduled cut

- You can set, change or clear the **Scheduled cut** with its pencil, in Prepare and in the first
  shutdown until you report the cut. It's only a deadline, so no order or battery figure depends on
  it, and rehearsals and later cuts ignore it.
- Prepare says when to begin, and the checklist gives clock times. Once that beginning has passed,
  Prepare says how late you'd finish, or that the cut has passed, and the checklist gives minutes.
- The shutdown says how many minutes you have to spare, rounded down, or how late you'll finish,
  rounded up, and what would still be running. Once every machine is dark, the minutes count down to
  the cut. From the scheduled time on, it asks whether the power has been cut.
- Its times have 24 hours, and a device in another time zone shows the same moment by its own clock.
- Finishing a real outage clears it, even with differences, and **Abandon** keeps it as last changed.

### A dead battery

- A battery has **It's dead** during any real cut, while one of its machines is running. The button is
  on its card, and on a phone also at the top. It asks first, naming those machines. The guide never
  counts them as off by itself, even at 0%.
- From your yes they're off, even if others need them, and they count as steps done. Their places are
  free, and the battery has a reading of 0%. The restart doesn't avoid it. One Undo takes all this
  back.
- Compare marks each of them **Lost power** beside its result, and the report says so in the same
  cell, as in "Running again (Lost power)". The mark lasts for the outage, and isn't a difference.
- A machine on another battery carries on, even if it needed one of them, directly or through others.
  The diagram then says that it **lost what it needs**. You still have to shut it down, perhaps at its
  own console, and what it needs stays on for it.

### The restart

- Press **The power is back** in the same browser. First tick on **Compare early** any machine that
  came on by itself, once it has finished starting. Only then does it count toward its circuit, at its
  running watts.
- A machine is offered once all that it needs is up and its circuit has room. A start that fits now,
  but would leave no room for a later one, is held back, and you can overrule that. A machine that
  can't fit at all stays on the list, with the reason.
- When not everything fits, room goes to the checklist's machines first, as far as they still fit
  after a start of your own or a tick on Compare. After a corrected limit, that's the checklist that
  the new limit would give.
- If you say that a machine didn't start, it's off again, and is offered afresh in the next restart.
- You can correct a circuit's limit with its pencil. A limit below what the circuit carries stops any
  more starts there, and has to wait until nothing on it is starting. In a real outage the plant keeps
  the new limit, even if you abandon that outage.
- A **stray** is a running machine that lost what it needs, or that's **found running** because you
  ticked it though it was off the roll call or lacks something that it needs. It isn't counted as up,
  so nothing that needs it is started. Once one on the roll call has all that it needs, you're asked
  to check it, and it's up when you say so or tick it on Compare.

### Compare

- Compare lists the machines whose ticks differ from the roll call. If you go back to the restart, it
  takes your ticks as the truth, and offers an unticked machine again, even one that others need.
- **Went dark** is the latest time that a machine did, which may be when your untick took effect.
- **Came back** is when the guide first counted it as up after that, and changes only if it goes dark
  again or you use Undo. The cell is empty while the machine is unticked.

### The checklist

The checklist gives each stop its minute, and names the machines that must be fully off first. Its
restart takes one machine at a time, and marks any that there's no room for.

### Saving, Undo and other tabs

- Machines at once and the scheduled cut are saved with the plant, in the browser and in its file.
  Undo takes back any edit.
- A real outage is forgotten only when you finish with no differences, answer yes to a question, or
  undo its beginning while every machine is still on and the power isn't cut.
- An edit is refused if it would overwrite or remove what another tab has added or changed since you
  began it, or bring back what that tab has removed. Opening a file still gives you all that's in it.
- A yes is ignored if another tab has changed the outage since the question.

### An outage that an earlier version saved

- Its restart may not say when the power came back. A machine that stayed on is then taken to have
  drawn on its battery until the first machine was restarted, or else until your next report.
- If it has no Came back times, they're worked out when its restart was plain: it had one cut, nothing
  has gone dark since the power came back, and nothing was ticked before what it needs. Otherwise the
  cell is empty for each machine that was already running.

## Limits

- A plant has at most 200 machines, and any number of batteries. A rehearsal has one cut.
- Recharging isn't counted, so correct a battery's charge with a reading in a later cut. A battery's
  own output limit isn't checked, and a real one above its rated load does worse than the page shows.
- The shutdown's order isn't always the best there is, and can let a battery run out that another
  order would save. If one has to run out, the guide can change which as it goes, even to one that
  Prepare said would last. With several at once, such a change of plan can take longer than Prepare
  said.
- With several at once and very many weak batteries (from about 20, with 200 machines), an estimate
  proposes each one's place in the order, and the timetable only judges that.
- In a later shutdown, choosing which batteries go first supposes that waiting for a start delays no
  other machine. The figures shown count that wait in full.
- When not everything fits, the restart doesn't always bring back the most machines. Starting one by
  hand overrules it.
- The paper checklist can't know of a machine that starts by itself.
- **Finish** forgets the Lost power marks, so download the report first.
- Undo is forgotten on a reload, or when another tab changes something.
- Setting the device's clock during an outage makes the batteries' figures wrong.
- A private window forgets everything when it's closed. Over plain HTTP a browser won't keep the page,
  so leave it open, or you'll have only the checklist until the switches are back.
- A misspelt optional field in a hand-edited file is ignored.
- With 200 machines, each on its own weak battery, a press takes up to about a second and a half. If
  each machine relies on all that were entered after it, a press in the restart takes three or four
  seconds.
- Stet's pages are experimental. This one has been tried only in Chromium, and not on a real phone.

## How far you can trust it

### Proved

The proofs are about the page's record of an outage, for any plant, any order of steps and any number
of cuts. They're only as true of the real machines as what you enter and report.

- **The three rules** hold after every step, except that you're believed when you say that a needed
  machine is off: that it's unticked, didn't start, or was on a dead battery.
- **Nothing else holds you up.** A stop in the shutdown, or a start in the restart, is allowed
  whenever it keeps those rules, the machine isn't still starting or stopping, and Compare isn't open.
  A real restart can always be cut again.
- **The offers** never outnumber the free places, leave none free while a machine could be stopped,
  and have only machines that nothing running needs. The button for several stops all of them or none.
- **A cut** is corrected to just the time given, and refused in just the two cases above. Neither
  another cut nor moving a cut earlier raises a battery's charge, and the power's coming back doesn't
  change it.
- **A dead battery** can be reported exactly when described above, and takes a yes. It switches off
  just its own running machines, reads 0%, and changes no other battery's charge. Exactly those
  machines are marked Lost power, and only Undo takes a mark away.
- **A Came back time** is given only while a machine is up, and is the time of that report. It then
  changes, or is hidden, only as described above.
- **Compare** counts a machine as different exactly when its tick differs from the roll call.
- **A real outage** is forgotten only in the three ways above. Beginning another, rehearsing and
  editing the plant can't overwrite it.
- **What you entered** isn't lost to an edit from another tab, and a form never brings back what has
  gone. Only an edit or Undo changes the machines and batteries. A corrected limit changes only its
  own circuit, and to the figure given.
- **The settings.** A change to Machines at once in a shutdown lasts through later cuts, and never
  reaches the plant. Scheduling the cut changes nothing else, finishing a real outage clears it, and
  abandoning one keeps it.
- **The sums.** Given when the shutdown would end, the time to begin and the minutes to spare or late
  are right. Given a battery's energy and load, so is its time left, and Prepare warns of every
  battery that's above its rated load.

### Checked as the page runs

- **The checklist** is checked each time that it's made, and one that fails isn't shown. It's proved
  that one which passes keeps the three rules, keeps to Machines at once, and leaves no place free
  that a machine could take. Each stop names every running machine that directly needs that one, so
  waiting for those is safe however late they are.
- **A saved outage** is checked each time that it's read. It's refused if it breaks one of the three
  rules, has a machine on the wrong circuit or on none, or doesn't have its plant's roll call. The
  page then says so, and keeps the plant.

### Only tested

Any rule that isn't named above is only tested. The generated plants have up to seven machines, five
batteries and three circuits. The generated outages have up to four cuts, with readings, corrections,
overlapping stops, failed starts, dead batteries, early restarts and ticks on Compare.

- **The screen.** Tests read back what's drawn, including the checklist, which question is asked and
  the machines that it names. They check that each press is recorded with the right machine and time,
  and they cover saving, files, which value Undo puts back, opening offline and the example above.
  Taps are tried with Chromium's touch emulation.
- **Each battery's energy and load** are compared with a plain meter.
- **The shutdown's order and times** are compared with a plain planner's, and that includes planning
  afresh after a dead battery. One at a time, a machine that's alone on the only weak battery goes
  dark as soon as it can, a first plan runs out no more batteries than the usual order, and no other
  first step would spare the most urgent battery if the rest kept their order. In Prepare, several at
  once never take longer, or run out more batteries, than one at a time.
- **The guide gets to the end.** From any point, following it switches everything off, and brings
  everything back whenever any order can. Otherwise no order brings back the same machines and
  another.
- **The restart doesn't change sides.** If you start only what's offered and every start works, the
  same machines come back whichever offer you take first, and after a full shutdown they're the
  checklist's.
- **The planned checklist passes its check,** and a machine that it marks "no room" really has none.
- **A machine gets a Came back time** the first time that it's up, in a rehearsal too.
- **An edit** changes just what you asked, forms for different things work side by side, and an
  unsound plant is refused.
- **The scheduled cut** can be changed only when described, and names the right machines as still
  running.
- **An outage that an earlier version saved** is given the charges and times described.
- **Speed.** The scripts in test/ fail if a press on 200 machines takes over four seconds. They leave
  out the slowest plant that Limits describes.

## The code

site/src/rules has the rules and the planners, with no state or markup. site/src/state.stet keeps
what's saved in the browser, and site/src/views has the screens. The page tests share their steps in
site/src/pages.tests.

| To understand | Read, in site/src/rules |
|-|-|
| The three rules, which are claims on one type | outage.stet |
| What each of the technician's reports does | run.stet |
| What's saved, and how it may change | saved.stet |
| What the browser holds, and repairs for earlier versions | stored_unit.stet and older_saves.stet |
| The shutdown's plan | shutdown.stet, which uses stop_order, timetable, forecast, ranking and ledger |
| The restart's plan | restart.stet and headroom.stet |
| The rules for paper | checklist.stet and pacing.stet |

Keep plain_shutdown.tests, meter.tests and the spec functions apart from the code that they check,
however alike they look.

The page uses Stet's look, icons, data table, dialogs, tabs, menus, tooltips, toasts, MultiSelect,
file button and undo. It leaves out some other parts, for these reasons:

- The wiring has to show every cable at once, and reflows on a phone, so it uses neither
  extra/tree_view nor extra/zoomable.
- The orders are worked out, and dragging them with extra/sortable could only make them unsafe.
- The two columns scroll as one page, so they don't need extra/panes.
- With widgets/shortcuts, an accidental key could report a machine as off.
