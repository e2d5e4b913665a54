// Works out whether a signup may have a message, and by which route.

import ./ratings
import ./routes { Route }

// Why a message can't be sent now.
pub type Reason =
  | signup_closed
  | no_carrier
  | signup_allowance
  | range_allowance
  | range_slowed
  | countdown
  | texts_not_stuck
  | number_limit
  | zone_allowance

// What stands in the way of a message.
pub data Obstacle {
  reason: Reason,
  // The first moment at which a request would be granted. This is none if time alone won't help.
  lifts_at: Moment? = none,
}

// A route that a signup can afford, with when it may be used and what holds it up until then.
pub data Candidate { route: Route, ready_at: Moment, reason: Reason, merit: Merit }

pub data Merit {
  // How many of the signup's messages to this number took the route.
  tries: Int,
  completion_rate: ratings.Rate,
}

// Holds a candidate back until `grace` before `time`, unless it's already held longer.
pub fn Candidate.delay(edit self, time: Moment?, reason: Reason, grace: Duration = 0s) {
  if time is some(until) and until - grace > @ready_at {
    @ready_at = until - grace
    @reason = reason
  }
}

pub type Offer = ready(Route) | blocked(Obstacle)

// Says whether an offer would give a message before an obstacle lifts.
pub fn Offer.beats(self, obstacle: Obstacle) -> Bool {
  :blocked(own) = self else return true
  own.lifts_at is some(end) and (obstacle.lifts_at is not some(other) or end < other)
}

// Picks the best route that's ready. If none is, says when the first one will be.
pub fn choose(candidates: [Candidate], now: Moment) -> Offer {
  require not candidates.is_empty()

  claim (result is :ready(_)) == candidates.any(each => each.ready_at <= now)
  claim if result is :ready(route) {
    candidates.any(each => each.route == route and each.ready_at <= now)
  }

  claim if result is :blocked(obstacle) {
    obstacle.lifts_at is some(end) and every later: Moment {
      (later >= end) == candidates.any(each => each.ready_at <= later)
    }
  }

  ready = candidates.filter(each => each.ready_at <= now)
  if ready.min_by(rank) is some(best) { return :ready(best.route) }

  first = candidates.min_by(each => each.ready_at) else panic("there's a candidate")
  :blocked(Obstacle { reason: first.reason, lifts_at: first.ready_at })
}

// The lowest rank wins. A resend goes to another carrier if there's one, since the first may be
// unable to reach this phone, whatever its rate.
fn rank(candidate: Candidate) -> (Int, i128, Int) {
  merit = candidate.merit
  (merit.tries, -merit.completion_rate, candidate.route.price_cents)
}
