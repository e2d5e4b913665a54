// How often each route's recent messages led to a finished signup.

import bytes { Bytes }
import ./routes { Route }
import ./tally { Counts, Tally }

// Every route is credited with this many perfect messages. A new or long unused one is then tried a
// few times, and stays in use only if those are completed.
const head_start = 5

// In parts per million.
pub type Rate = i128 where it >= 0

pub type Ratings { tallies: Map<routes.Id, Tally> = Map() }
pub Ratings is Bytes

pub fn Ratings.new() -> Ratings { Ratings {} }

// A message counts against its route until it's completed, so an outage shows from its first
// minute.
pub fn Ratings.add(edit self, route: Route, now: Moment) {
  @tallies.get_or_insert(route.id(), Tally.new()).add(now)
}

pub fn Ratings.complete(edit self, route: Route, sent_at: Moment) {
  if edit @tallies.get(route.id()) is some(tally) { tally.complete(sent_at) }
}

pub fn Ratings.rate(self, route: Route, window: Duration, now: Moment) -> Rate {
  counts = @tallies.get(route.id())?.counts(now - window) else Counts {}
  (i128(counts.completed) + head_start) * 1_000_000 / (counts.sent + head_start)
}

pub fn Ratings.sweep(edit self, window: Duration, now: Moment) {
  for _, edit tally in @tallies { tally.forget_until(now - window) }
  @tallies.retain((_, tally) => not tally.is_empty())
}
