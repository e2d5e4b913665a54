// When one signup may have its next message. `attempts` are its messages to the present number.

import ./policy { Policy }
import ./routes { Route }
import ./signup { Message }

// Returns when the resend countdown ends for a route, or none if there's nothing to wait for.
pub fn countdown_end(attempts: [Message], route: Route, policy: Policy) -> Moment? {
  latest = try attempts.last()

  // A message that failed isn't on its way. But a route that has had its turn waits as usual, or a
  // few quick failures would use up the allowance.
  is_untried = not attempts.any(message => message.route.id() == route.id())
  if latest.delivery == :failed and is_untried { return none }

  latest.sent_at + countdown(attempts.size, policy)
}

// The countdown doubles with each message, up to a limit.
fn countdown(sent: Int, policy: Policy) -> Duration {
  var wait = policy.first_countdown
  for _ in 1..sent { wait *= 2 }
  min(wait, policy.longest_countdown)
}
