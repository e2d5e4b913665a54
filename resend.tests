const ann = "+14155550123"
const bob = "+447700900123"

fn second(n: Int) -> Moment { Moment.epoch() + 1s * n }

fn route(carrier: Str, channel: Channel, price_cents: Int, prefix: Str = "+") -> Route {
  Route { carrier, channel, prefix, price_cents }
}

const usual = Policy {
  routes: [route("acme", :text, 2), route("bolt", :text, 3), route("acme", :voice, 10)],
}

// Has one signup, "ann", which began at second 0.
fn guide_for_ann(policy: Policy = usual) -> Guide {
  var guide = Guide.new(policy, second(0))
  guide.start("ann", ann, second(0))
  guide
}

test "a bad policy is refused" {
  policy = each(
    Policy {},
    Policy { ..usual, signup_allowance_cents: -1 },
    Policy { ..usual, range_allowance_cents: -1 },
    Policy { ..usual, range_window: 0s },
    Policy { ..usual, range_digits: each(0, 16) },
    Policy { ..usual, code_lifetime: 0s },
    Policy { ..usual, signup_lifetime: 0s },
    Policy { ..usual, max_wrong_guesses: 0 },
  )

  expect Guide.new(policy, second(0)) fails BadPolicy { .. }
}

test "a caller's mistakes are refused, and cost no guess" {
  var guide = guide_for_ann()
  before = guide.status("ann", second(1))
  expect guide.start("ann", bob, second(1)) fails :duplicate_signup
  expect guide.start("bob", "0770", second(1)) fails :invalid_number
  expect guide.change_number("ann", "0770", second(1)) fails :invalid_number
  expect guide.enter("bob", [], second(1)) fails :unknown_signup
  expect guide.enter("ann", [each(-1, 0)], second(1)) fails :unknown_message
  expect guide.status("ann", second(1)) == before
}

test "a locked signup can't be reopened" {
  var guide = guide_for_ann()
  for _ in 0..5 { expect guide.enter("ann", [], second(1)) == :wrong_code }
  expect guide.enter("ann", [], second(2)) fails :signup_locked
  expect guide.change_number("ann", bob, second(2)) fails :signup_locked
  expect guide.start("ann", ann, second(3599)) fails :duplicate_signup
}

test "a signup expires, and is then forgotten" {
  var guide = guide_for_ann()
  guide.change_number("ann", "+44 7700 900123", second(3599))
  expect guide.status("ann", second(3599)).number == bob
  expect guide.enter("ann", [], second(3600)) fails :signup_expired
  expect guide.enter("ann", [], second(3660)) fails :unknown_signup
}
