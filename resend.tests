// Tests of the Guide's calls, by topic. The choice of carrier is tested in offering.tests, and
// tests/model.tests compares long random runs with a plain model.

// ---- Helpers ----

const ann = "+14155550123"
const bob = "+447700900123"
const kim = "+442079460123"
const lola = "+998901234567"

fn second(n: Int) -> Moment { Moment.epoch() + 1s * n }

fn route(carrier: Str, channel: Channel, price_cents: Int, prefix: Str = "+") -> Route {
  Route { carrier, channel, prefix, price_cents }
}

fn zone(prefix: Str, allowance_cents: Int) -> Zone { Zone { prefix, allowance_cents } }

const usual = Policy {
  routes: [route("acme", :text, 2), route("bolt", :text, 3), route("acme", :voice, 10)],
}

const cheap_calls = Policy { routes: [route("acme", :text, 10), route("acme", :voice, 2)] }

// A range is slowed from its second message.
const strict = Policy {
  ..usual,
  unslowed_messages: 2,
  messages_per_completion: 2,
  longest_slowdown: 80s,
}

const lenient = Policy { ..usual, grace: 2s }

// A range can pay for one text.
const tight = Policy { ..usual, range_allowance_cents: 2 }

// Has one signup, "ann", which began at second 0.
fn guide_for_ann(policy: Policy = usual) -> Guide {
  var guide = Guide.new(policy, second(0))
  guide.start("ann", ann, second(0))
  guide
}

// Ann has made two wrong guesses, and has a canceled code and a live one. Her first range is full.
fn guide_with_a_past() -> Guide {
  var guide = guide_for_ann(tight)
  _ = guide.order("ann", 0)
  for _ in 0..2 { _ = guide.enter("ann", [], second(1)) }
  guide.change_number("ann", bob, second(2))
  _ = guide.order("ann", 2)
  guide
}

// Requests a message that has to be granted.
fn Guide.order(edit self, id: Str, n: Int, channel: Channel = :text) -> Order {
  match @request(id, channel, second(n)) {
    :send(order) => order
    :hold(hold) => panic("held: {hold.reason}")
  }
}

// Starts a signup, and requests its first text, which has to be granted.
fn Guide.begin(edit self, id: Str, number: Str, n: Int) -> Order {
  @start(id, number, second(n))
  @order(id, n)
}

// Starts a signup with a number of its own in Ann's range, and requests its first text.
fn Guide.request_nearby(edit self, id: Str, n: Int) -> Decision {
  @start(id, "+1415555{9999 - @signups.size}", second(n))
  @request(id, :text, second(n))
}

fn held(reason: Reason, wait: Duration? = none) -> Decision { :hold(Hold { reason, wait }) }

// What `guide_with_a_past` saved before snapshots had a checksum, and since. Don't remake them.
const bare_snapshot: [u8] = embed "tests/golden/bare.snapshot"
const checked_snapshot: [u8] = embed "tests/golden/checked.snapshot"

// Restores a snapshot that was taken at second 2, with a cent charged at each of these seconds.
fn restore_with_charges(seconds: [Int], policy: Policy = tight) -> Guide {
  var snapshot = snapshots.decode(checked_snapshot) else panic("it's a snapshot")
  snapshot.charges["+1415555"] = seconds.map(n => ledger.Charge { at: second(n), cents: 1 })
  Guide.restore(policy, snapshot.encode(), second(10))
}

// ---- Bad input ----

test "a bad policy is refused" {
  policy = each(
    Policy {},
    Policy { ..usual, signup_allowance_cents: -1 },
    Policy { ..usual, range_allowance_cents: -1 },
    Policy { ..usual, range_window: 0s },
    Policy { ..usual, range_digits: each(0, 16) },
    Policy { ..usual, messages_per_number: 0 },
    Policy { ..usual, range_reserve_cents: each(-1, 2_001) },
    Policy { ..usual, number_reserve: each(-1, 10) },
    Policy { ..usual, zones: [zone("+1415", 4)], range_digits: 3 },
    Policy { ..usual, code_lifetime: 0s },
    Policy { ..usual, signup_lifetime: 0s },
    Policy { ..usual, max_wrong_guesses: 0 },
    Policy { ..usual, rating_window: 0s },
    Policy { ..usual, first_countdown: 0s },
    Policy { ..usual, longest_countdown: 29s },
    Policy { ..usual, grace: each(-1ms, 30s) },
    Policy { ..usual, stuck_after: 0s },
    Policy { ..usual, texts_before_call: -1 },
    Policy { ..usual, unslowed_messages: 0 },
    Policy { ..usual, messages_per_completion: 0 },
    Policy { ..usual, slowdown_step: -1s },
    Policy { ..usual, longest_slowdown: 29s },
  )

  expect Guide.new(policy, second(0)) fails :bad_policy(_)
  expect Guide.restore(policy, guide_for_ann().save(second(0)), second(0)) fails :bad_policy(_)
}

test "a caller's mistakes are refused, and cost no guess" {
  var guide = guide_for_ann()
  before = guide.status("ann", second(1))
  expect guide.start("ann", bob, second(1)) fails :duplicate_signup
  expect guide.start("bob", "0770", second(1)) fails :invalid_number
  expect guide.change_number("ann", "0770", second(1)) fails :invalid_number
  expect guide.enter("bob", [], second(1)) fails :unknown_signup
  expect guide.request("bob", :text, second(1)) fails :unknown_signup
  expect guide.receipt("bob", 0, true, second(1)) fails :unknown_signup
  expect guide.change_number("bob", bob, second(1)) fails :unknown_signup
  expect guide.status("bob", second(1)) fails :unknown_signup
  expect guide.vouch("bob", second(1)) fails :unknown_signup
  expect guide.receipt("ann", each(-1, 0), true, second(1)) fails :unknown_message
  expect guide.enter("ann", [each(-1, 0)], second(1)) fails :unknown_message
  expect guide.status("ann", second(1)) == before
}

// ---- A signup's life ----

test "a locked signup can't be reopened" {
  var guide = guide_for_ann()
  for _ in 0..5 { expect guide.enter("ann", [], second(1)) == :wrong_code }
  expect guide.enter("ann", [], second(2)) fails :signup_locked
  expect guide.change_number("ann", bob, second(2)) fails :signup_locked
  expect guide.start("ann", ann, second(3599)) fails :duplicate_signup
}

test "a signup expires, and is then forgotten" {
  var guide = guide_for_ann()
  guide.change_number("ann", "+44 7700 900123", second(3599))
  expect guide.status("ann", second(3599)).number == bob
  expect guide.status("ann", second(3599)).expires_at == second(3600)
  expect guide.enter("ann", [], second(3600)) fails :signup_expired
  expect guide.enter("ann", [], second(3660)) fails :unknown_signup
}

test "a number that's verified at the last moment can be read for a minute more" {
  var guide = guide_for_ann()
  _ = guide.order("ann", 3300)
  guide.start("bob", bob, second(3840))
  expect guide.enter("ann", [0], second(3900) - 1ms) == :accepted
  guide.start("cam", "+998900000000", second(3900) + 1ms)

  soon = guide.status("ann", second(3900) + 1ms)
  expect (soon.state, soon.number, soon.expires_at) == (:verified, ann, second(3900))
  if each(false, true) {
    guide = Guide.restore(usual, guide.save(second(3930)), second(3930))
  }

  expect guide.start("ann", ann, second(3960) - 1ms) fails :duplicate_signup
  expect guide.status("ann", second(3960) - 1ms) == soon
  guide.start("dan", "+998910000000", second(7200))
  expect guide.status("ann", second(7200)) fails :unknown_signup
}

test "once everything is over, nothing is kept and the id is free" {
  var guide = guide_with_a_past()
  expect guide.enter("ann", [1], second(3)) == :accepted
  guide.start("ann", ann, second(100_000))

  var fresh = Guide.new(tight, second(100_000))
  fresh.start("ann", ann, second(100_000))
  expect guide.save(second(100_000)) == fresh.save(second(100_000))
}

// ---- Codes and corrections ----

test "the first code still works after a resend, and only once" {
  var guide = guide_for_ann()
  first = Order { message: 0, to: ann, route: route("acme", :text, 2), expires_at: second(600) }
  expect guide.order("ann", 0) == first
  expect guide.enter("ann", [], second(50)) == :wrong_code
  expect guide.order("ann", 100).message == 1

  status = guide.status("ann", second(100))
  expect status.live_messages == [0, 1] and status.guesses_left == 4
  expect guide.enter("ann", [0], second(599)) == :accepted
  expect guide.enter("ann", [0], second(599)) fails :signup_verified
  expect guide.request("ann", :text, second(599)) fails :signup_verified
  expect guide.status("ann", second(599)).text == Hold { reason: :signup_closed }
}

test "a code outlasts every wrong guess but the last, and whatever other signups do" {
  var guide = guide_for_ann()
  _ = guide.order("ann", 0)
  for _ in 0..4 { expect guide.enter("ann", [], second(1)) == :wrong_code }

  for (id, n) in [("moved", 30), ("locked", 60), ("verified", 90)] {
    guide.start(id, ann, second(n))
    _ = guide.order(id, n)
  }

  guide.change_number("moved", bob, second(91))
  for _ in 0..5 { _ = guide.enter("locked", [], second(91)) }
  expect guide.enter("verified", [0], second(91)) == :accepted
  expect guide.enter("ann", [0], second(599)) == :accepted
}

test "an expired code, entered five times, locks a signup that has a live one" {
  var guide = guide_for_ann()
  _ = guide.order("ann", 0)
  _ = guide.order("ann", 500)
  for n in 601..=605 { expect guide.enter("ann", [0], second(n)) == :expired_code }
  expect guide.enter("ann", [1], second(610)) fails :signup_locked
}

test "a correction cancels the codes, but another spelling doesn't" {
  var guide = guide_for_ann()
  _ = guide.order("ann", 0)
  guide.change_number("ann", "+1 (415) 555-0123", second(1))
  expect guide.status("ann", second(1)).live_messages == [0]
  guide.change_number("ann", bob, second(2))
  expect guide.order("ann", 2).to == bob
  expect guide.enter("ann", [0], second(3)) == :canceled_code
  expect guide.enter("ann", [1], second(3)) == :accepted
}

test "minus signs and full-width brackets are another spelling, but full-width digits aren't" {
  typed = each("+1 415\u{2212}555\u{2212}0123", "+1（415）5550123")
  var guide = guide_for_ann()
  guide.start("again", typed, second(0))
  expect guide.status("again", second(0)).number == ann

  _ = guide.order("ann", 0)
  guide.change_number("ann", typed, second(1))
  expect guide.status("ann", second(1)).live_messages == [0]

  guide.start("kim", "+44（0）20 7946 0123", second(1))
  expect guide.status("kim", second(1)).number == kim
  expect guide.start("wide", "＋１４１５５５５０１２３", second(1)) fails :invalid_number
}

test "an order is priced by the number that it goes to, even after a correction" {
  mobile = route("acme", :text, 9, "+447")
  var guide = guide_for_ann(Policy {
    routes: [route("acme", :voice, 1, "+4477"), route("acme", :text, 2), mobile],
  })

  expect guide.order("ann", 0).route == route("acme", :text, 2)
  guide.change_number("ann", bob, second(1))
  expect guide.order("ann", 1).route == mobile
  expect guide.status("ann", second(1)).spent_cents == 11
}

// ---- Allowances and zones ----

test "signups in a range share its allowance, and others don't" {
  var guide = guide_for_ann(Policy { ..usual, range_allowance_cents: 3, range_window: 30m })
  guide.start("neighbor", "+14155559999", second(0))
  guide.start("bob", bob, second(0))
  _ = guide.order("ann", 0)
  _ = guide.order("bob", 0)
  expect guide.request("neighbor", :text, second(600)) == held(:range_allowance, 20m)
  expect guide.order("neighbor", 1800).route.price_cents == 2
}

test "waiting doesn't help if no carrier serves a number, or its range could never pay" {
  var guide = guide_for_ann(Policy {
    routes: [route("acme", :text, 2_001, "+44")],
    signup_allowance_cents: 5_000,
  })

  expect guide.request("ann", :text, second(0)) == held(:no_carrier)
  guide.change_number("ann", bob, second(0))
  expect guide.request("ann", :text, second(0)) == held(:range_allowance)
}

test "in a tie, a zone's allowance comes after the range's, and before a slowed range" {
  tied = Policy { ..usual, zones: [zone("+", 2)], range_window: 30s, unslowed_messages: 1 }
  (policy, reason) = each(
    (Policy { ..tied, messages_per_number: 1 }, Reason.number_limit),
    (Policy { ..tied, range_allowance_cents: 2 }, Reason.range_allowance),
    (tied, Reason.zone_allowance),
  )

  var guide = guide_for_ann(policy)
  _ = guide.order("ann", 0)
  expect guide.request("ann", :text, second(1)) == held(reason, 29s)

  guide = guide_for_ann(Policy { ..usual, zones: [zone("+", 1)], range_allowance_cents: 1 })
  expect guide.request("ann", :text, second(0)) == held(:range_allowance)
}

test "a zone's prefix may be a whole number, if ranges are that long" {
  var guide = guide_for_ann(Policy { ..usual, range_digits: 15, zones: [zone(ann, 0)] })
  expect guide.request("ann", :text, second(0)) == held(:zone_allowance)
  expect guide.request_nearby("neighbor", 0) is :send(_)
}

test "the report follows each charge out of the window, and changes nothing but the time" {
  var guide = guide_for_ann(Policy { ..usual, zones: [zone("+44", 7), zone("+1", 9)] })
  _ = guide.order("ann", 0)
  _ = guide.order("ann", 30)
  saved = guide.save(second(86_430))

  for (n, spent_cents) in [(86_399, 5), (86_400, 3), (30, 3), (86_430, 0)] {
    expect guide.zone_report(second(n)) == [
      ZoneSpending { zone: zone("+44", 7), spent_cents: 0 },
      ZoneSpending { zone: zone("+1", 9), spent_cents },
    ]
  }

  expect guide.save(second(0)) == saved
}

test "a new zone may inherit more cents than an Int holds" {
  most = Int.max_value()
  lavish = Policy {
    routes: [route("acme", :text, most)],
    signup_allowance_cents: most,
    range_allowance_cents: most,
  }

  var guide = guide_for_ann(lavish)
  guide.start("bob", bob, second(0))
  _ = guide.order("ann", 0)
  _ = guide.order("bob", 10)

  guide =
    Guide.restore(Policy { ..lavish, zones: [zone("+", most)] }, guide.save(second(10)), second(10))
  expect guide.zone_report(second(10))[0].spent_cents == most
  guide.start("cam", "+998900000000", second(10))
  expect guide.request("cam", :text, second(10)) == held(:zone_allowance, 24h)
}

// ---- Countdowns ----

test "the countdown doubles up to its limit" {
  var guide = guide_for_ann(), n = 0
  for wait in [30, 60, 120, 240, 300, 300] {
    _ = guide.order("ann", n)
    expect guide.status("ann", second(n)).text == Hold { reason: :countdown, wait: 1s * wait }
    n += wait
    expect guide.request("ann", :text, second(n) - 1us) == held(:countdown, 1us)
  }
}

test "the countdown stays at its limit after a hundred messages" {
  var guide = guide_for_ann(Policy {
    ..usual,
    signup_allowance_cents: 1_000,
    messages_per_number: 1_000,
    unslowed_messages: 1_000,
  })

  for n in 0..100 {
    guide.receipt("ann", guide.order("ann", n * 300).message, true, second(n * 300))
  }

  expect guide.status("ann", second(99 * 300)).text == Hold { reason: :countdown, wait: 5m }
}

test "a corrected number needn't wait, but changing back skips no countdown" {
  var guide = guide_for_ann()
  _ = guide.order("ann", 0)
  guide.change_number("ann", bob, second(5))
  _ = guide.order("ann", 5)
  guide.change_number("ann", ann, second(10))
  expect guide.request("ann", :text, second(10)) == held(:countdown, 20s)
}

test "after a failure, only a carrier that hasn't been tried skips the countdown" {
  var guide = guide_for_ann()
  _ = guide.order("ann", 0)
  guide.receipt("ann", 0, false, second(1))
  expect guide.order("ann", 1).route.carrier == "bolt"
  guide.receipt("ann", 1, false, second(2))
  expect guide.request("ann", :text, second(2)) == held(:countdown, 59s)

  // The receipt was wrong, and the code did arrive.
  expect guide.enter("ann", [0], second(3)) == :accepted
  guide.receipt("ann", 0, true, second(4))
}

test "a delivery outweighs a failure, in either order" {
  var guide = guide_for_ann()
  _ = guide.order("ann", 0)
  first = each(true, false)
  guide.receipt("ann", 0, first, second(1))
  guide.receipt("ann", 0, not first, second(2))
  expect guide.request("ann", :text, second(2)) == held(:countdown, 28s)
}

// ---- Calls ----

test "a call is offered when a text has had no receipt, and leaves its code working" {
  var guide = guide_for_ann()
  expect guide.request("ann", :voice, second(0)) == held(:texts_not_stuck)
  _ = guide.order("ann", 0)
  expect guide.request("ann", :voice, second(44)) == held(:texts_not_stuck, 1s)
  expect guide.order("ann", 45, :voice).route == route("acme", :voice, 10)
  expect guide.status("ann", second(45)).live_messages == [0, 1]
  expect guide.request("ann", :text, second(45)) == held(:countdown, 1m)
}

test "a call is offered at once when a text fails" {
  var guide = guide_for_ann()
  _ = guide.order("ann", 0)
  guide.receipt("ann", 0, false, second(1))
  expect guide.status("ann", second(1)).voice is none

  // The next number's texts may be fine.
  guide.change_number("ann", bob, second(2))
  expect guide.status("ann", second(2)).voice == Hold { reason: :texts_not_stuck }
}

test "a call is offered after two texts, even if both were delivered" {
  var guide = guide_for_ann()
  guide.receipt("ann", guide.order("ann", 0).message, true, second(1))
  expect guide.request("ann", :voice, second(99)) == held(:texts_not_stuck)
  guide.receipt("ann", guide.order("ann", 100).message, true, second(101))
  expect guide.request("ann", :voice, second(110)) == held(:countdown, 50s)
  expect guide.order("ann", 160, :voice).message == 2
}

test "a number that can't be texted is called first" {
  text = each(route("acme", :text, 2, "+44"), route("acme", :text, 51))
  var guide = guide_for_ann(Policy { routes: [text, route("acme", :voice, 10)] })
  expect guide.order("ann", 0, :voice).message == 0
}

test "so is one whose zone could never pay for a text" {
  var guide = guide_for_ann(Policy {
    routes: [route("acme", :text, 11), route("acme", :voice, 10)],
    zones: [zone("+1", 10)],
  })

  expect guide.request("ann", :text, second(0)) == held(:zone_allowance)
  expect guide.order("ann", 0, :voice).message == 0
}

test "a full zone can hold both a text and a call that would fit" {
  var guide = guide_for_ann(Policy { ..cheap_calls, zones: [zone("+", 15)] })
  _ = guide.order("ann", 0)
  guide.start("kim", kim, second(1))
  expect guide.request("kim", :text, second(1)) == held(:zone_allowance, 86_399s)
  expect guide.request("kim", :voice, second(1)) == held(:texts_not_stuck)
}

test "a first call may be followed by another, even once a text is possible" {
  reserved = Zone { ..zone("+", 100), reserve_cents: 95 }
  var guide = guide_for_ann(Policy { ..cheap_calls, zones: [reserved] })
  _ = guide.order("ann", 0, :voice)
  guide.vouch("ann", second(1))

  status = guide.status("ann", second(30))
  expect status.text is none and status.voice is none
  expect guide.order("ann", 30, :voice).message == 1
}

test "a dear resend can take the money for a call" {
  var guide = guide_for_ann(Policy {
    routes: [route("acme", :text, 8), route("bolt", :text, 35), route("acme", :voice, 10)],
  })

  expect guide.order("ann", 0).route.carrier == "acme"
  expect guide.order("ann", 30).route.carrier == "bolt"
  expect guide.status("ann", second(90)).spent_cents == 43
  expect guide.request("ann", each(Channel.all), second(90)) == held(:signup_allowance)
}

// ---- A number's limits ----

test "starting over doesn't flood a phone" {
  var guide = Guide.new(usual, second(0)), sent_at = List<Int>()
  for n in List.filled(20, 0) + List.filled_by(1_440, minute => minute * 60) {
    id = "bot {guide.signups.size} at {n}"
    guide.start(id, ann, second(n))
    if guide.request(id, :text, second(n)) is :send(_) { sent_at.push(n) }
  }

  expect sent_at == [0, 60, 120, 180, 240, 300, 360, 420, 480, 540]
}

test "the number's limit gives the reason if no other wait is longer" {
  single = Policy {
    ..usual,
    messages_per_number: 1,
    range_allowance_cents: 2,
    unslowed_messages: 1,
  }

  var guide = guide_for_ann(Policy { ..single, range_window: 30s })
  guide.start("again", ann, second(0))
  _ = guide.order("ann", 0)
  expect guide.request(each("ann", "again"), :text, second(1)) == held(:number_limit, 29s)

  guide = guide_for_ann(Policy { ..single, range_window: 29s, slowdown_step: 0s })
  _ = guide.order("ann", 0)
  expect guide.request("ann", :text, second(1)) == held(:countdown, 29s)
}

test "a countdown that's longer than the window outlasts the signup that began it" {
  var guide = guide_for_ann(Policy {
    ..usual,
    range_window: 1m,
    code_lifetime: 1m,
    signup_lifetime: 1m,
    first_countdown: 5m,
  })

  _ = guide.order("ann", 0)
  guide.start("ann", ann, second(299))
  expect guide.request("ann", :text, second(299)) == held(:countdown, 1s)
  expect guide.order("ann", 300).message == 0
}

// ---- Slowed ranges ----

test "a range where nobody finishes gets slower, up to a limit, and recovers with time" {
  var guide = guide_for_ann(strict), n = 0
  for at, gap in [0, 30, 60, 80, 80] {
    expect guide.request_nearby("bot {at}", n) is :send(_)
    expect guide.status("ann", second(n)).text
      == if gap > 0 {
        Hold { reason: :range_slowed, wait: 1s * gap, vouching_helps: true }
      } else {
        none
      }

    n += gap
  }

  guide.start("bob", bob, second(n - 1))
  _ = guide.order("bob", n - 1)

  expect guide.request_nearby("next day", n + 86_400) is :send(_)
  expect guide.request_nearby("and another", n + 86_400) is :send(_)
}

test "a range where people finish is never slowed" {
  var guide =
    Guide.new(Policy { ..strict, messages_per_completion: each(1, Int.max_value()) }, second(0))
  for n in 0..100 {
    expect guide.request_nearby("user {n}", 0) is :send(_)
    expect guide.enter("user {n}", [0], second(0)) == :accepted
  }
}

test "a resend's code ends a slowdown, as a first text's does" {
  var guide = guide_for_ann(Policy { ..usual, unslowed_messages: 2 })
  _ = guide.order("ann", 0)
  _ = guide.order("ann", 30)
  guide.start("neighbor", "+14155550124", second(31))
  expect guide.request("neighbor", :text, second(31))
    == :hold(Hold { reason: :range_slowed, wait: 29s, vouching_helps: true })

  expect guide.enter("ann", [1], second(40)) == :accepted
  expect guide.order("neighbor", 40).route.carrier == "bolt"
}

// ---- Vouching and reserves ----

test "vouching helps if it shortens the wait, and not if a countdown is as long" {
  (step, reason, wait, vouching_helps) = each(
    (31s, Reason.range_slowed, 31s, true),
    (30s, Reason.range_slowed, 30s, false),
    (29s, Reason.countdown, 30s, false),
  )

  var guide = guide_for_ann(Policy { ..usual, unslowed_messages: 1, slowdown_step: step })
  _ = guide.order("ann", 0)
  expect guide.request("ann", :text, second(0)) == :hold(Hold { reason, wait, vouching_helps })
  guide.vouch("ann", second(0))
  expect guide.request("ann", :text, second(0)) == held(:countdown, 30s)
}

test "vouching helps if all of an allowance is reserved, even if there's then a wait" {
  (policy, reason) = each(
    (Policy { ..usual, range_allowance_cents: 2, range_reserve_cents: 2 }, Reason.range_allowance),
    (Policy { ..usual, zones: [Zone { ..zone("+", 2), reserve_cents: 2 }] }, Reason.zone_allowance),
  )

  var guide = guide_for_ann(policy)
  shut_out = Decision.hold(Hold { reason, vouching_helps: true })
  expect guide.request("ann", :text, second(0)) == shut_out
  guide.vouch("ann", second(0))
  _ = guide.order("ann", 0)

  expect guide.request_nearby("neighbor", 0) == shut_out
  guide.vouch("neighbor", second(0))
  expect guide.request("neighbor", :text, second(0)) == held(reason, 24h)
}

test "vouching helps with a countdown, if the reserve would pay for a carrier that skips it" {
  var guide = guide_for_ann(Policy { ..usual, range_allowance_cents: 5, range_reserve_cents: 1 })
  guide.receipt("ann", guide.order("ann", 0).message, false, second(1))
  expect guide.request("ann", :text, second(1))
    == :hold(Hold { reason: :countdown, wait: 29s, vouching_helps: true })
  guide.vouch("ann", second(1))
  expect guide.order("ann", 1).route.carrier == "bolt"
}

test "a number that only a vouched signup could text is called first by any other" {
  var guide = guide_for_ann(Policy {
    routes: [route("acme", :text, 11), route("acme", :voice, 10)],
    range_reserve_cents: 1_990,
  })

  expect guide.status("ann", second(0)).voice is none
  guide.vouch("ann", second(0))
  expect guide.status("ann", second(0)).voice == Hold { reason: :texts_not_stuck }
  expect guide.order("ann", 0).message == 0
}

test "vouching twice changes nothing" {
  var guide = guide_for_ann()
  guide.vouch("ann", second(1))
  once = guide.save(second(2))
  guide.vouch("ann", second(2))
  expect guide.save(second(2)) == once
}

test "a new signup with an old one's id isn't vouched for" {
  var guide = guide_for_ann()
  guide.vouch("ann", second(0))
  guide.start("ann", ann, second(3600))
  expect not guide.status("ann", second(3600)).is_vouched
}

// ---- The grace ----

test "a resend is granted from the grace before its countdown ends, and the next runs from then" {
  grace = each(0s, 2s, 29_999ms)
  var guide = guide_for_ann(Policy { ..usual, grace })
  _ = guide.order("ann", 0)
  expect guide.status("ann", second(0)).text == Hold { reason: :countdown, wait: 30s }

  early = second(30) - grace
  expect guide.request("ann", :text, early - 1us) == held(:countdown, grace + 1us)
  expect guide.status("ann", early).text is none
  expect guide.request("ann", :text, early) is :send(order) and order.expires_at == early + 10m
  expect guide.request("ann", :text, early) == held(:countdown, 1m)
}

test "no limit gives way to the grace, so its wait is shown that much longer" {
  brief = Policy { ..lenient, range_window: 100s }
  (policy, reason) = each(
    (Policy { ..brief, messages_per_number: 1 }, Reason.number_limit),
    (Policy { ..brief, range_allowance_cents: 2 }, Reason.range_allowance),
    (Policy { ..brief, zones: [zone("+", 2)] }, Reason.zone_allowance),
  )

  var guide = guide_for_ann(policy)
  _ = guide.order("ann", 0)
  expect guide.status("ann", second(0)).text == Hold { reason, wait: 102s }
  expect guide.request("ann", :text, second(100) - 1us) == held(reason, 2s + 1us)
  expect guide.order("ann", 100).message == 1
}

test "nor does the wait after another signup's message" {
  var guide = guide_for_ann(lenient)
  guide.start("again", ann, second(0))
  _ = guide.order("ann", 0)
  expect guide.request("again", :text, second(28)) == held(:countdown, 4s)
  expect guide.order("again", 30).message == 0
}

test "a limit that lifts within the grace of a countdown's end lengthens the wait" {
  (lifts_at, reason, wait) = each(
    (27, Reason.countdown, 30s),
    (28, Reason.number_limit, 30s),
    (29, Reason.number_limit, 31s),
  )

  var guide =
    guide_for_ann(Policy { ..lenient, messages_per_number: 1, range_window: 1s * lifts_at })
  _ = guide.order("ann", 0)
  expect guide.request("ann", :text, second(0)) == held(reason, wait)
  expect guide.request("ann", :text, second(0) + wait - 2s) is :send(_)
}

test "the grace neither lengthens nor shortens the life of a code or a signup" {
  var guide = guide_for_ann(Policy { ..lenient, code_lifetime: 20s, signup_lifetime: 29s })
  _ = guide.order("ann", 0)
  expect guide.status("ann", second(20) - 1us).live_messages == [0]
  expect guide.enter("ann", [0], second(20)) == :expired_code

  var later = copy guide
  expect later.request("ann", :text, second(29)) fails :signup_expired
  expect guide.order("ann", 28).expires_at == second(48)
}

// ---- Restarts and snapshots ----

test "a restart keeps what was spent, even if the allowances are lowered" {
  var before = guide_for_ann()
  _ = before.order("ann", 0)
  _ = before.order("ann", 30)

  lowered = Policy { ..usual, signup_allowance_cents: 1, range_allowance_cents: 4 }
  var guide = Guide.restore(lowered, before.save(second(100)), second(100))
  expect guide.request("ann", :text, second(100)) == held(:range_allowance, 24h - 70s)
  expect guide.request_nearby("neighbor", 100) == held(:signup_allowance)
  expect guide.enter("ann", [0], second(100)) == :accepted
}

test "a snapshot is refused if it's cut short" {
  var guide = guide_for_ann()
  _ = guide.order("ann", 10)
  saved = guide.save(second(10))
  for size in 0..saved.size {
    expect Guide.restore(usual, saved[..size], second(10)) fails :bad_snapshot(_)
  }
}

test "a restart blames the policy itself, then damage, then other ranges, and then the clock" {
  var guide = guide_for_ann()
  _ = guide.order("ann", 20)
  saved = guide.save(second(20))
  var damaged = copy saved
  damaged[saved.size / 2] ^= 1
  other = each(Policy { ..usual, range_digits: 6 }, Policy { ..usual, range_window: 48h })

  expect Guide.restore(Policy { ..other, routes: [] }, damaged, second(0)) fails :bad_policy(_)
  expect Guide.restore(other, damaged, second(0)) fails :bad_snapshot(_)
  expect Guide.restore(other, saved, second(each(0, 20))) fails :bad_policy(_)
  expect Guide.restore(usual, saved, second(15) - 1us) fails :clock_behind(_)
  expect Guide.restore(usual, saved, second(15)) succeeds
}

test "a snapshot is refused if any bit is flipped" {
  saved = guide_with_a_past().save(second(2))
  for at in 0..saved.size {
    for bit in 0..8 {
      var damaged = copy saved
      damaged[at] ^= u8(1) << bit
      expect Guide.restore(tight, damaged, second(10)) fails :bad_snapshot(_)
    }
  }
}

test "a snapshot is refused if a stretch of it is zeroed, lost or repeated" {
  saved = guide_with_a_past().save(second(2))
  for at in 1..saved.size - 16 {
    (before, stretch, after) = (saved[..at], saved[at..at + 16], saved[at + 16..])
    for middle in [List.filled(16, u8(0)), [], stretch + stretch] {
      expect Guide.restore(tight, before + middle + after, second(10)) fails :bad_snapshot(_)
    }
  }
}

test "what an earlier version saved keeps its guesses, canceled codes and spending" {
  var guide = Guide.restore(tight, checked_snapshot, second(10))
  expect guide.status("ann", second(10)) == guide_with_a_past().status("ann", second(10))
  expect guide.status("ann", second(10)).guesses_left == 3
  expect guide.request_nearby("neighbor", 10) == held(:range_allowance, 24h - 10s)
  expect guide.enter("ann", [0], second(10)) == :canceled_code
  expect guide.enter("ann", [1], second(10)) == :accepted
}

test "a snapshot from before the checksum is refused, since damage to it can't be seen" {
  for at in 0..bare_snapshot.size {
    for bit in 0..8 {
      var damaged = copy bare_snapshot
      damaged[at] ^= u8(1) << bit
      expect Guide.restore(tight, damaged, second(10)) fails :bad_snapshot(_)
    }
  }

  expect Guide.restore(tight, bare_snapshot, second(10)) fails :bad_snapshot(_)
}

test "a snapshot is refused if its charges are out of order, or later than itself" {
  expect restore_with_charges([0, 1, 1, 2]) succeeds
  expect restore_with_charges([1, 0]) fails :bad_snapshot(_)
  expect restore_with_charges([0, 3]) fails :bad_snapshot(_)
  expect restore_with_charges([0, 3], Policy { ..tight, range_digits: 6 }) fails :bad_snapshot(_)
}

// ---- A clock that goes wrong ----

test "if the clock goes back, no code revives and no countdown is skipped" {
  var guide = guide_for_ann()
  _ = guide.order("ann", 0)
  _ = guide.order("ann", 600)
  expect guide.status("ann", second(5)).live_messages == [1]
  expect guide.enter("ann", [0], second(5)) == :expired_code
  expect guide.request("ann", :text, second(5)) == held(:countdown, 1m)
  expect guide.order("ann", 660).expires_at == second(1260)
}

test "time that only the screen has seen isn't taken back either, even by a restart" {
  var guide = guide_for_ann()
  _ = guide.order("ann", 0)
  expect guide.status("ann", second(29)).text == Hold { reason: :countdown, wait: 1s }
  expect guide.status("ann", second(5)).text == Hold { reason: :countdown, wait: 1s }

  expect guide.status("ann", second(600)).live_messages == []
  expect Guide.restore(usual, guide.save(second(5)), second(5)) fails :clock_behind(_)
  var restored = Guide.restore(usual, guide.save(second(5)), second(595))
  expect restored.enter("ann", [0], second(595)) == :expired_code
  expect guide.enter("ann", [0], second(5)) == :expired_code
}

test "a restart on a clock that's a year ahead refills a zone, and its snapshot is then refused" {
  policy = Policy { ..usual, zones: [zone("+", 2)] }
  year = 31_536_000
  var guide = guide_for_ann(policy)
  _ = guide.order("ann", 0)

  guide = Guide.restore(policy, guide.save(second(0)), second(year))
  expect guide.begin("kim", kim, year).to == kim
  expect Guide.restore(policy, guide.save(second(year)), second(100)) fails :clock_behind(_)
}
