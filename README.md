# Factory Power-Down Guide

A web page that leads a technician through shutting down a factory's servers for a power cut, and
through bringing the same ones back. It has no server, and keeps everything in the browser. It never
touches a machine: you do each step, and tell the page.

It's written in Stet, whose pages are experimental. It has been tried only in Chromium.

    stet run --watch    # serves it at http://127.0.0.1:8080, with Node 22.15 or later
    stet test           # runs the tests
    stet prove          # proves the claims
    stet release        # writes the site to site/dist

## Using it

The first visit has an example plant. **Watch a rehearsal** plays its outage in about a minute.

1. **Prepare.** Enter your circuits, batteries and machines, and tick those that are running. The page
   warns of weak batteries and tight circuits. Print the checklist, in case your own device dies.
2. **Shut down.** Follow the steps, and press **The power is cut** when it is. Each battery's minutes
   are recalculated as machines go dark. If its own display disagrees, enter that with its pencil.
3. **Restart.** In the same browser, press **The power is back**. Machines are offered as soon as
   what they rely on is up and their circuit has room.
4. **Compare.** Tick what you see running, and the page lists what differs from before.

Don't host the page on a machine that it will have you switch off.

## The rules, and what's proved

These are proved of the page's record of an outage, for any plant and any order of steps. They're
only as true of the real machines as what you enter and report.

- **No machine is switched off while a running one relies on it,** or is reached through it. One that
  is still shutting down counts as running. Nor does a machine start before all that it needs is up.
- **Simultaneous starts never exceed a circuit's entered limit.** While anything on a circuit is
  starting, the starting watts plus the watts already running there are within the limit.
- **The restart list has exactly the machines that were on beforehand,** once each. No step changes
  that roll call, and a machine that was off can't be started.

It's also proved that the comparison marks a machine as different exactly when it is, that a battery's
seconds are its estimated energy divided by its load and rounded down, and that the rehearsal's player
leaves a real outage alone.

These are only tested:

- That the guide gets to the end. On generated plants of up to seven machines, following it switches
  everything off, and brings everything back whenever a search of every order can.
- The estimate of each battery's energy, and which machines are brought forward. On those plants, no
  more batteries run out than in the usual order. It isn't always the best order there is.
- The checklist's two orders, and refusing a plant that has a ring of reliance or a loose end.
- All that's drawn, and saving, files and Undo.

## Where the brief was silent

- A circuit's limit is in watts, and not a number of starts. Take off it what the batteries draw as
  they recharge. A battery's own output limit isn't checked.
- Every machine is on one battery, and a plant has at most 200 machines.
- A battery holds its rated watts × rated minutes × health, and is full at the cut. Real ones do worse
  than that above their rated load, so enter a rating at or above yours.
- The shutdown is planned one machine at a time: line PCs, servers, storage and then switches, each
  after whatever relies on it. You may also stop any machine that nothing running relies on.
- A battery is weak if it would end with under 25%. Its machines, and those that rely on them, then go
  first, unless that would do the other batteries more harm. A machine isn't counted as off until you
  say so, even if its battery should be empty.
- A start that fits now, but would leave no room for a later one, is held back, and can be overruled.
  A machine that can't fit at all stays on the list, with the reason.
- A shutdown can't begin while a machine is ticked as running and one that it needs isn't.
- Undo is forgotten on a reload, or when another tab changes something.

## The code

site/src/rules has the rules and the planners, with no state or markup. Start at outage.stet, whose
type carries the three rules. site/src/state.stet has what's saved, and site/src/views has the screens.

The page uses Stet's look, icons, data table, dialogs, tabs, menus, tooltips, toasts, MultiSelect, file
button and undo. It leaves out these:

- extra/tree_view and extra/zoomable, since the wiring has to show every cable at once, and reflows to
  fit a phone.
- extra/sortable, since the orders are worked out, and dragging could only make them unsafe.
- extra/panes, since the two columns scroll as one page.
- widgets/shortcuts, since a stray key mustn't report a machine as off.
