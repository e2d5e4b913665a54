const route = Route { carrier: "acme", channel: :text, prefix: "+44", price_cents: 2 }

fn minute(n: Int) -> Moment { Moment.epoch() + 1m * n }

test "a rate covers the messages that were sent within the window" {
  var ratings = Ratings.new()
  for n in 0..5 { ratings.add(route, minute(n)) }
  expect ratings.rate(route, 1h, minute(5)) == 500_000
  ratings.complete(route, minute(4))
  ratings.complete(route, minute(0))
  expect ratings.rate(route, 1h, minute(59)) == 700_000

  if each(false, true) { ratings.sweep(1h, minute(61)) }
  expect ratings.rate(route, 1h, minute(61)) == 750_000
  expect ratings.rate(route, 1h, minute(64)) == 1_000_000
  ratings.sweep(1h, minute(64))
  expect ratings.tallies.is_empty()
}

test "a carrier is rated apart for each prefix and channel, whatever its price" {
  var ratings = Ratings.new()
  for _ in 0..5 { ratings.add(route, minute(0)) }
  expect ratings.rate(Route { ..route, prefix: "+1" }, 1h, minute(0)) == 1_000_000
  expect ratings.rate(Route { ..route, channel: :voice }, 1h, minute(0)) == 1_000_000
  expect ratings.rate(Route { ..route, price_cents: 3 }, 1h, minute(0)) == 500_000
}

type Minutes = Int where 1 <= it <= 6
type Position = Int where 0 <= it <= 5

// A sweep has a window of its own, since a restart may change that.
type Step = send | enter(Position) | wait(Minutes) | sweep(Minutes)

data Sent { at: Moment, is_entered: Bool = false, is_forgotten: Bool = false }

test "whatever the windows, a rate is that of the messages that it counts" (steps: List<Step>) {
  var ratings = Ratings.new(), log = List<Sent>(), now = minute(0)
  for step in steps {
    match step {
      :send => {
        ratings.add(route, now)
        log.push(Sent { at: now })
      }
      :enter(position) => if edit log.get(position) is some(sent) and not sent.is_entered {
        ratings.complete(route, sent.at)
        sent.is_entered = true
      }
      :wait(minutes) => now += 1m * minutes
      :sweep(minutes) => {
        ratings.sweep(1m * minutes, now)
        for edit sent in log {
          if now - sent.at >= 1m * minutes { sent.is_forgotten = true }
        }
      }
    }

    for window in [1m, 4m, 1h] {
      counted = log.filter(sent => not sent.is_forgotten and now - sent.at < window)
      entered = counted.count(sent => sent.is_entered)
      expect ratings.rate(route, window, now) == (entered + 5) * 1_000_000 / (counted.size + 5)
    }
  }
}
