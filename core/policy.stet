// The settings that a service chooses.

import ./phone
import ./routes { Route }
import ./zones { Zone }

pub data Policy {
  routes: List<Route> = [],

  // The most that one signup may cost, over all its numbers and channels.
  signup_allowance_cents: Int = 50,

  // The most that one range may cost in any stretch of time as long as range_window.
  range_allowance_cents: Int = 2_000,
  range_window: Duration = 24h,

  // Numbers are in the same range if this many digits match, from the country code on.
  range_digits: Int = 7,

  // A number that's in none of these has no such limit.
  zones: List<Zone> = [],

  // The most messages that one number may get within range_window, over all signups and channels.
  messages_per_number: Int = 10,

  // How much of each range's allowance, and how many of each number's messages, only vouched
  // signups may use.
  range_reserve_cents: Int = 0,
  number_reserve: Int = 0,

  code_lifetime: Duration = 10m,

  // A signup expires this long after it starts, or with its last code if that's later.
  signup_lifetime: Duration = 1h,
  max_wrong_guesses: Int = 5,

  // Carriers are rated by the first texts and calls that they were given within this time.
  rating_window: Duration = 1h,

  // The wait after a number's first message. It doubles with each one, up to longest_countdown.
  // A signup's first message to a number also waits this long after any other signup's.
  first_countdown: Duration = 30s,
  longest_countdown: Duration = 5m,

  // A request is granted if it comes no more than this before the end of the wait that was shown.
  grace: Duration = 0s,

  // A call is offered once a text has failed, or has had no receipt for stuck_after, or once
  // texts_before_call have been sent.
  stuck_after: Duration = 45s,
  texts_before_call: Int = 2,

  // Within range_window, a range gets unslowed_messages at full speed, and messages_per_completion
  // more for each finished signup.
  unslowed_messages: Int = 20,
  messages_per_completion: Int = 4,

  // After those, the gap between its messages grows by a step for each, up to longest_slowdown.
  slowdown_step: Duration = 30s,
  longest_slowdown: Duration = 30m,
}

// How long a message can hold up another signup's to the same number.
pub fn Policy.inbox_span(self) -> Duration { max(@range_window, @first_countdown) }

// What the rest of the library's proofs rely on.
pub spec fn Policy.is_sound(self) -> Bool {
  @signup_allowance_cents >= 0
    and 0 <= @range_reserve_cents <= @range_allowance_cents
    and @max_wrong_guesses >= 1
    and 1 <= @range_digits <= phone.max_digits
    and 0 <= @number_reserve < @messages_per_number
    and 0s <= @grace < @first_countdown <= @longest_countdown
    and @unslowed_messages >= 1
    and @messages_per_completion >= 1
    and every route in @routes { route.price_cents >= 1 }
    and every zone in @zones {
      0 <= zone.reserve_cents <= zone.allowance_cents and zone.prefix.size - 1 <= @range_digits
    }
}

// Says that the grace doesn't reach back past the earliest Moment, 18,000 years before 1970. If
// it does, a Duration may be too short to hold a wait with the grace added.
pub spec fn Policy.grace_fits(self, now: Moment) -> Bool { now - @grace + @grace == now }

// Says what's wrong with a policy, if anything is.
pub fn fault_in(policy: Policy) -> Text? {
  claim if result is none { policy.is_sound() }

  if policy.signup_allowance_cents < 0 { return "the signup allowance can't be negative" }
  if policy.range_allowance_cents < 0 { return "the range allowance can't be negative" }
  if policy.range_window <= 0s { return "the range window must be positive" }
  if not 1 <= policy.range_digits <= phone.max_digits { return "a range must have 1 to 15 digits" }
  if policy.messages_per_number < 1 { return "a number must get at least one message" }
  if not 0 <= policy.range_reserve_cents <= policy.range_allowance_cents {
    return "the range reserve must be from 0 to the range allowance"
  }

  if not 0 <= policy.number_reserve < policy.messages_per_number {
    return "a number's reserve must be at least 0, and below its limit"
  }

  if policy.code_lifetime <= 0s { return "the code lifetime must be positive" }
  if policy.signup_lifetime <= 0s { return "the signup lifetime must be positive" }
  if policy.max_wrong_guesses < 1 { return "at least one guess must be allowed" }
  if policy.rating_window <= 0s { return "the rating window must be positive" }
  if policy.first_countdown <= 0s { return "the first countdown must be positive" }
  if policy.longest_countdown < policy.first_countdown {
    return "the longest countdown can't be shorter than the first"
  }

  if not 0s <= policy.grace < policy.first_countdown {
    return "the grace must be at least 0, and shorter than the first countdown"
  }

  if policy.stuck_after <= 0s { return "the time until a text is stuck must be positive" }
  if policy.texts_before_call < 0 { return "the texts before a call can't be negative" }
  if policy.unslowed_messages < 1 { return "a range must get at least one unslowed message" }
  if policy.messages_per_completion < 1 { return "a completion must earn at least one message" }
  if policy.slowdown_step < 0s { return "the slowdown step can't be negative" }
  if policy.longest_slowdown < policy.slowdown_step {
    return "the longest slowdown can't be shorter than a step"
  }

  routes.fault_in(policy.routes) else zones.fault_in(policy.zones, policy.range_digits)
}
