fn minute(n: Int) -> Moment { Moment.epoch() + 1m * n }

fn Ledger.charge_at(edit self, n: Int, range: Str, cents: Int) {
  @advance(minute(n))
  @charge(range, cents)
}

test "a range's cents come back as each charge leaves the window" {
  var ledger = Ledger.new(10, [], 1h, minute(0))
  ledger.charge_at(0, "+1", 3)
  ledger.charge_at(20, "+1", 5)
  expect ledger.affordable_at("+1", 2, limit: 10) == minute(20)
  expect ledger.affordable_at("+1", each(3..=5), limit: 10) == minute(60)
  expect ledger.affordable_at("+1", each(6..=10), limit: 10) == minute(80)
  expect ledger.affordable_at("+2", 10, limit: 10) == minute(20)
  expect ledger.affordable_at("+1", 2, limit: 9) == minute(60)
}

test "a sweep drops only what no longer counts" {
  var ledger = Ledger.new(10, [], 1h, minute(0))
  ledger.charge_at(0, "+1", 3)
  ledger.charge_at(0, "+2", 3)
  ledger.charge_at(1, "+1", 5)
  ledger.advance(minute(60))
  ledger.sweep()
  expect ledger.accounts.keys() == ["+1"]
  expect ledger.affordable_at("+1", 5, limit: 10) == minute(60)
  expect ledger.affordable_at("+1", 6, limit: 10) == minute(61)
}

test "a clock that goes back doesn't backdate a charge" {
  var ledger = Ledger.new(10, [], 1h, minute(100))
  ledger.charge_at(0, "+1", 10)
  expect ledger.affordable_at("+1", 1, limit: 10) == minute(160)
}

test "the largest allowance can be spent in each window, with no sweep between" {
  var ledger = Ledger.new(Int.max_value(), [], 1m, minute(0))
  for n in 0..3 {
    ledger.charge_at(n, "+1", Int.max_value())
    expect ledger.affordable_at("+1", 1, limit: Int.max_value()) == minute(n + 1)
  }
}

test "every price waits for just the right charge, with ties, and before or after a sweep" {
  var ledger = Ledger.new(21, [], 1h, minute(0))
  charges = [(0, 1), (10, 2), (10, 3), (30, 4), (50, 5), (50, 6)]
  for (n, cents) in charges { ledger.charge_at(n, "+1", cents) }

  now = each(50, 60, 70, 109, 110)
  ledger.advance(minute(now))
  if each(false, true) { ledger.sweep() }

  for price in 1..=21 {
    var n = now
    while price + charges.sum(((at, cents)) => if n < at + 60 { cents } else { 0 }) > 21 { n += 1 }
    expect ledger.affordable_at("+1", price, limit: 21) == minute(n)
  }
}

const one_zone = [Zone { prefix: "+1", allowance_cents: 10 }]

test "a zone's cents come back in order of time, over all its ranges, even after a restart" {
  var ledger = Ledger.new(10, if each(true, false) { one_zone[..] } else { [] }, 1h, minute(0))
  ledger.charge_at(0, "+12", 1)
  ledger.charge_at(10, "+13", 2)
  ledger.charge_at(15, "+44", 9)
  ledger.charge_at(20, "+12", 7)
  if ledger.zones.is_empty() {
    ledger = Ledger.resume(10, one_zone, 1h, minute(20), ledger.charges())
  }

  expect ledger.zone_affordable_at(0, 1, limit: 10) == minute(60)
  expect ledger.zone_affordable_at(0, each(2, 3), limit: 10) == minute(70)
  expect ledger.zone_affordable_at(0, each(4, 10), limit: 10) == minute(80)
  expect ledger.zone_affordable_at(0, 1, limit: 9) == minute(70)

  ledger.advance(minute(70))
  ledger.sweep()
  expect ledger.zone_accounts[0].charges == [Charge { at: minute(20), cents: 7 }]
}
