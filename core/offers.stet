// Works out whether a signup may have a message, and by which route.

import ./ratings
import ./routes { Route }

// Why a message can't be sent now.
pub type Reason =
  | signup_closed
  | no_carrier
  | signup_allowance
  | range_allowance
  | range_slowed
  | countdown
  | texts_not_stuck
  | number_limit
  | zone_allowance

pub data Hold {
  reason: Reason,
  // This is none if time alone won't help.
  wait: Duration? = none,
  // Whether a vouched signup would be granted its request, or have a shorter wait, or have a wait
  // where this has none.
  vouching_helps: Bool = false,
}

// Says whether a hold that was given at `now` has ended by some time.
pub spec fn Hold.is_over(self, now: Moment, time: Moment) -> Bool {
  @wait is some(wait) and time - now >= wait
}

// Says that its wait, if it has one, ends at some later moment.
pub spec fn Hold.can_end(self, now: Moment) -> Bool {
  @wait is not some(wait) or (wait > 0s and now + wait - now == wait)
}

// Returns the hold with a wait that's shorter by the grace, if it has one.
pub spec fn Hold.less(self, grace: Duration) -> Hold {
  wait = @wait else return self
  Hold { ..self, wait: wait - grace }
}

// A route that a signup can afford, with when it may be used and what holds it up until then.
pub data Candidate { route: Route, ready_at: Moment, reason: Reason, merit: Merit }

pub data Merit {
  // How many of the signup's messages to this number took the route.
  tries: Int,
  completion_rate: ratings.Rate,
}

// Holds a candidate back until `grace` before `time`, unless it's already held longer.
pub fn Candidate.delay(edit self, time: Moment?, reason: Reason, grace: Duration = 0s) {
  if time is some(until) and until - grace > @ready_at {
    @ready_at = until - grace
    @reason = reason
  }
}

// Here a hold's wait ends just when a request would be granted.
pub type Offer = ready(Route) | held(Hold)

// Says whether an offer would give a message sooner than a hold would.
pub fn Offer.beats(self, hold: Hold) -> Bool {
  :held(own) = self else return true
  own.wait is some(wait) and (hold.wait is not some(other) or wait < other)
}

// Picks the best route that's ready. If none is, says when the first one will be.
pub fn choose(candidates: [Candidate], now: Moment) -> Offer {
  require not candidates.is_empty()

  claim (result is :ready(_)) == candidates.any(each => each.ready_at <= now)
  claim if result is :ready(route) {
    candidates.any(each => each.route == route and each.ready_at <= now)
  }

  claim if result is :held(hold) {
    every later: Moment {
      hold.is_over(now, later) == candidates.any(each => each.ready_at <= later)
    }
  }

  claim if result is :held(hold) { hold.can_end(now) }

  ready = candidates.filter(each => each.ready_at <= now)
  if ready.min_by(rank) is some(best) { return :ready(best.route) }

  first = candidates.min_by(each => each.ready_at) else panic("there's a candidate")
  :held(Hold { reason: first.reason, wait: first.ready_at - now })
}

// The lowest rank wins. A resend goes to another carrier if there's one, since the first may be
// unable to reach this phone, whatever its rate.
fn rank(candidate: Candidate) -> (Int, i128, Int) {
  merit = candidate.merit
  (merit.tries, -merit.completion_rate, candidate.route.price_cents)
}
