// Searches for the batteries whose machines should go first, and for their order.
import ./ledger { Ledger, Queue, Risk }
import ./outage { Time }
import ./plant { Id }
import ./stop_order { StopOrder }
import ./timetable { Timetable }

// How many stops a plan may timetable in search of each battery's best place, and still be quick.
pub const search_budget = 40_000

// `ledger` shows the ranking that was last tried, and `timetabled` counts against the budget.
type Search {
  order: read StopOrder,
  timetable: read Timetable,
  now: Time,
  ledger: Ledger,
  timetabled: Int = 0,
}

// Whether the machines are supposed to go one after another, or as the timetable has them.
type Pace = in_turn | by_timetable

// A place in the ranking, and the risk of putting a battery there.
type Placing { place: Int, risk: Risk }

// With several at once, the search can miss a good ranking that it finds for one at a time. Given a
// ranking, no machine ends later for having more places. So a first plan that falls back on that
// one never runs out more batteries than one at a time would.
pub fn choose_urgent(
  already_urgent: [Id],
  order: StopOrder,
  timetable: Timetable,
  take ledger: Ledger,
  now: Time,
) -> List<Id> {
  var search = Search { order, timetable, now, ledger }
  if timetable.at_once == 1 { return search.with_weak(already_urgent, :in_turn) }

  chosen = search.with_weak(already_urgent, :by_timetable)
  emptied = search.ledger.risk.emptied
  if emptied == 0 or not already_urgent.is_empty() { return chosen }
  fallback = search.with_weak([], :in_turn)
  if search.weigh(fallback, :by_timetable).emptied >= emptied { return chosen }
  search.without_needless(fallback)
}

// Bringing one battery forward delays the others, so this goes on until each that has turned weak
// has been considered, the shortest-lived first.
fn Search.with_weak(edit self, take urgent: List<Id>, pace: Pace) -> List<Id> {
  @weigh(urgent, pace)
  var left = @ledger.shortest_lived_first(@now)
  while left.find_where(account => @ledger.is_weak(account)) is some(next) {
    weakest = @ledger.battery_of(left.remove(next))
    urgent = @with_best_place(urgent, weakest, pace)
    @weigh(urgent, pace)
  }

  urgent
}

// A battery that's weak one at a time may not be with several at once.
fn Search.without_needless(edit self, take urgent: List<Id>) -> List<Id> {
  var least = @weigh(urgent, :by_timetable)
  for battery in urgent.reversed() {
    others = urgent.filter(it => it != battery)
    risk = @weigh(others, :by_timetable)
    if risk <= least { (urgent, least) = (others, risk) }
  }

  urgent
}

// Has the ledger show what comes of putting these batteries first.
fn Search.weigh(edit self, urgent: [Id], pace: Pace) -> ignorable Risk {
  machines = @order.machines(urgent)
  match pace {
    :in_turn => @ledger.follow_queue(machines, @single_file())
    :by_timetable => {
      steps = @timetable.steps(machines)
      @ledger.follow_steps(steps)
      @timetabled += steps.size
    }
  }

  @ledger.risk
}

// With one place, nothing more can begin until every stop that's under way is over.
fn Search.single_file(self) -> Queue {
  Queue { next_at: @timetable.under_way.map(it => it.ends).max() else @now, places: 1 }
}

// With several, a stop that's under way needn't hold up the next, so this supposes that none does.
fn Search.rough_queue(self) -> Queue { Queue { next_at: @now, places: @timetable.at_once } }

// Tries the battery at each place in the list, and leaves it out if they'd all do more harm. In a
// tie, a newcomer goes last, and one that has a place keeps it.
fn Search.with_best_place(edit self, urgent: [Id], battery: Id, pace: Pace) -> List<Id> {
  risk_before = @ledger.risk
  others = urgent.filter(it => it != battery)
  best = match pace {
    :in_turn => @best_place_in_queue(battery, others, @single_file())
    :by_timetable => @best_place_by_timetable(battery, others)
  }

  if risk_before < best.risk or (risk_before == best.risk and urgent.has(battery)) { return urgent }
  with_battery_at(best.place, battery, others)
}

// In a queue, going behind one more battery only changes the times of those two batteries' turns.
fn Search.best_place_in_queue(edit self, battery: Id, others: [Id], from: Queue) -> Placing {
  var queue = from
  @ledger.follow_queue(@order.machines([battery] + others), queue)
  var own = copy @order.turns([battery])[0], best = Placing { place: 0, risk: @ledger.risk }
  for at, turn in @order.turns(others)[..others.size] {
    if not turn.is_empty() {
      queue = @ledger.follow_queue(turn, queue)
      own.retain(it => not turn.has(it))
      @ledger.follow_queue(own, queue)
    }

    if @ledger.risk <= best.risk { best = Placing { place: at + 1, risk: @ledger.risk } }
  }

  best
}

// With several at once, it can change any machine's time, so each place takes a whole timetable.
// Once the budget is spent, only the place that an estimate favors is tried.
fn Search.best_place_by_timetable(edit self, battery: Id, others: [Id]) -> Placing {
  if @timetabled > search_budget {
    estimated = @best_place_in_queue(battery, others, @rough_queue())
    return @try_place(estimated.place, battery, others)
  }

  var tried = List<Placing>()
  for place in reverse 0..=others.size { tried.push(@try_place(place, battery, others)) }

  tried.min_by(it => it.risk) else panic("a place was tried")
}

fn Search.try_place(edit self, place: Int, battery: Id, others: [Id]) -> Placing {
  Placing { place, risk: @weigh(with_battery_at(place, battery, others), :by_timetable) }
}

fn with_battery_at(place: Int, battery: Id, others: [Id]) -> List<Id> {
  others[..place] + [battery] + others[place..]
}
