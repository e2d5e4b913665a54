// When one signup may have its next message. `attempts` are its messages to the present number.

import ./policy { Policy }
import ./routes { Route }
import ./signup { Message }

// Returns when the resend countdown ends for a route, or none if there's nothing to wait for.
pub fn countdown_end(attempts: [Message], route: Route, policy: Policy) -> Moment? {
  latest = try attempts.last()

  // A message that failed isn't on its way. But a route that has had its turn waits as usual, or a
  // few quick failures would use up the allowance.
  is_untried = not attempts.any(message => message.route.id() == route.id())
  if latest.delivery == :failed and is_untried { return none }

  latest.sent_at + countdown(attempts.size, policy)
}

// The countdown doubles with each message, up to a limit.
fn countdown(sent: Int, policy: Policy) -> Duration {
  claim if policy.is_sound() { result >= policy.first_countdown }

  var wait = policy.first_countdown
  for _ in 1..sent { wait *= 2 }
  min(wait, policy.longest_countdown)
}

pub spec fn is_stuck(attempts: [Message], policy: Policy, time: Moment) -> Bool {
  attempts.size >= policy.texts_before_call or any message in attempts {
    message.route.channel == :voice
      or message.delivery == :failed
      or (message.delivery == :unknown and time >= message.sent_at + policy.stuck_after)
  }
}

// Returns the time from which texts seem stuck, or none if they seem to be getting through.
pub fn stuck_from(attempts: [Message], policy: Policy, now: Moment) -> Moment? {
  claim every later: Moment {
    if later >= now {
      is_stuck(attempts, policy, later) == (result is some(from) and from <= later)
    }
  }

  // Carriers report some texts as delivered that a filter has dropped, so asking again is a sign
  // too.
  if attempts.size >= policy.texts_before_call { return now }
  if attempts.any(message => message.route.channel == :voice) { return now }

  attempts
    .filter_map(message => match message.delivery {
      :failed => now
      :unknown => message.sent_at + policy.stuck_after
      :delivered => none
    })
    .min()
}
