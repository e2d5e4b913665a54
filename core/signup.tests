const mistyped: phone.Number = "+14155550132"
const corrected: phone.Number = "+14155550123"
const route = Route { carrier: "acme", channel: :text, prefix: "+", price_cents: 4 }

fn minute(n: Int) -> Moment { Moment.epoch() + 1m * n }

// Has 10 cents, 3 guesses and an hour.
fn new_signup() -> Signup { Signup.new(mistyped, 10, 3, minute(60)) }

fn Signup.send_at(edit self, n: Int) { @send(route, minute(n), minute(n + 10), is_rated: true) }

test "after a resend, each code works until its own expiry" {
  var signup = new_signup()
  signup.send_at(0)
  signup.send_at(5)
  expect signup.accepts(0, minute(9)) and signup.accepts(1, minute(9))
  expect signup.enter([0], minute(10)) == :expired_code
  expect signup.enter([0, 1], minute(14)) == :accepted
  expect signup.state(minute(14)) == :verified and not signup.accepts(1, minute(14))
}

test "wrong guesses add up across resends and numbers" {
  var signup = new_signup()
  signup.send_at(0)
  expect signup.enter([], minute(1)) == :wrong_code
  signup.change_number(corrected)
  expect signup.enter([], minute(2)) == :wrong_code
  signup.send_at(3)
  expect signup.enter([], minute(4)) == :wrong_code
  expect signup.state(minute(4)) == :locked and not signup.accepts(1, minute(4))
}

test "changing the number back doesn't revive a code, nor does sending the same digits again" {
  var signup = new_signup()
  signup.send_at(0)
  signup.change_number(corrected)
  signup.change_number(mistyped)
  expect signup.enter([0], minute(1)) == :canceled_code
  signup.send_at(1)
  expect signup.enter([0, 1], minute(2)) == :canceled_code
  expect signup.enter([1], minute(2)) == :accepted
}

test "the allowance can be spent to the last cent, and covers every number" {
  var signup = new_signup()
  signup.send_at(0)
  signup.change_number(corrected)
  signup.send_at(1)
  expect signup.can_afford(Route { ..route, price_cents: 2 })
  expect not signup.can_afford(Route { ..route, price_cents: each(3, Int.max_value()) })
}

test "a code that's sent at the last moment gets its whole lifetime" {
  var signup = new_signup()
  expect signup.state(minute(60)) == :expired
  signup.send_at(59)
  expect signup.accepts(0, minute(68)) and signup.state(minute(69)) == :expired
}
