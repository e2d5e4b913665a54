const route = Route { carrier: "acme", channel: :text, prefix: "+44", price_cents: 2 }

fn minute(n: Int) -> Moment { Moment.epoch() + 1m * n }

test "a rate covers the messages that were sent within the window" {
  var ratings = Ratings.new()
  for n in 0..5 { ratings.add(route, minute(n)) }
  expect ratings.rate(route, 1h, minute(5)) == 500_000
  ratings.complete(route, minute(4))
  ratings.complete(route, minute(0))
  expect ratings.rate(route, 1h, minute(59)) == 700_000

  if each(false, true) { ratings.sweep(1h, minute(61)) }
  expect ratings.rate(route, 1h, minute(61)) == 750_000
  expect ratings.rate(route, 1h, minute(64)) == 1_000_000
  ratings.sweep(1h, minute(64))
  expect ratings.tallies.is_empty()
}

test "a carrier is rated apart for each prefix and channel, whatever its price" {
  var ratings = Ratings.new()
  for _ in 0..5 { ratings.add(route, minute(0)) }
  expect ratings.rate(Route { ..route, prefix: "+1" }, 1h, minute(0)) == 1_000_000
  expect ratings.rate(Route { ..route, channel: :voice }, 1h, minute(0)) == 1_000_000
  expect ratings.rate(Route { ..route, price_cents: 3 }, 1h, minute(0)) == 500_000
}
