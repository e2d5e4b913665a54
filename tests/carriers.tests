// Which messages count toward a carrier's rate, as seen from where the next first message goes.

import random
import resend { Channel, Guide, Policy, Route }

const rivals = Policy {
  routes: [
    Route { carrier: "acme", channel: :text, prefix: "+", price_cents: 2 },
    Route { carrier: "bolt", channel: :text, prefix: "+", price_cents: 3 },
    Route { carrier: "acme", channel: :voice, prefix: "+", price_cents: 10 },
    Route { carrier: "bolt", channel: :voice, prefix: "+", price_cents: 11 },
  ],
}

fn second(n: Int) -> Moment { Moment.epoch() + 1s * n }

// Each is in a range of its own.
fn number(n: Int) -> Text { "+1{200_000 + n}0000" }

// Requests a message that has to be granted, and returns its carrier.
fn send(edit guide: Guide, id: Str, n: Int, channel: Channel = :text) -> Text {
  :send(order) = guide.request(id, channel, second(n)) else panic("it's held")
  order.route.carrier
}

// Starts a signup, and returns the carrier of its first text.
fn begin(edit guide: Guide, id: Str, to: Str, n: Int) -> Text {
  guide.start(id, to, second(n))
  send(edit guide, id, n)
}

data Entry { id: Text, message: Int }

test "the better carrier gets its traffic back after an outage" {
  set_time_limit(120s)
  var rng = random.new(u64(each(0..5))), guide = Guide.new(rivals, second(0))
  var entries = Map<Int, List<Entry>>(), resends = Map<Int, (Text, Bool)>()
  var firsts = List<Text>()

  for n in 0..8 * 3_600 {
    for entry in entries.swap_remove(n) else [] {
      expect guide.enter(entry.id, [entry.message], second(n)) == :accepted
    }

    if resends.swap_remove(n) is some((id, is_reachable)) {
      if arrives(edit rng, send(edit guide, id, n), n) and is_reachable {
        entries.get_or_insert(n + 15, []).push(Entry { id, message: 1 })
      }
    }

    if n % 2 == 0 {
      id = "user {n}"
      is_reachable = rng.below(100) >= 15
      carrier = begin(edit guide, id, number(n), n)
      if n >= 5 * 3_600 { firsts.push(carrier) }
      if arrives(edit rng, carrier, n) and is_reachable {
        entries.get_or_insert(n + 15, []).push(Entry { id, message: 0 })
      } else {
        resends[n + 30] = (id, is_reachable)
      }
    }
  }

  expect firsts.count(carrier => carrier == "acme") * 100 / firsts.size >= 90
}

// Acme is the better carrier, but it's down for the third hour.
fn arrives(edit rng: random.Rng, carrier: Str, n: Int) -> Bool {
  percent = if carrier == "bolt" { 80 } else if n / 3_600 == 2 { 0 } else { 99 }
  rng.below(100) < percent
}

test "a second text doesn't count against its carrier, even after a restart" {
  var guide = Guide.new(rivals, second(0))
  expect begin(edit guide, "a", number(0), 0) == "acme"
  expect send(edit guide, "a", 30) == "bolt"
  if each(false, true) {
    guide = Guide.restore(rivals, guide.save(second(30)), second(30))
  }

  expect begin(edit guide, "b", number(1), 31) == "bolt"
  expect begin(edit guide, "c", number(2), 32) == "acme"
}

// A version that rated resends saved this after those two texts of a's. Don't remake it.
const rated_resend: [u8] = embed "golden/rated_resend.snapshot"

test "one that an earlier version counted still does, as sent and as completed" {
  var guide = Guide.restore(rivals, rated_resend, second(30))
  is_entered = each(false, true)
  if is_entered { expect guide.enter("a", [1], second(30)) == :accepted }
  expect begin(edit guide, "b", number(1), 31) == if is_entered { "bolt" } else { "acme" }
}

// Each carrier has had one first text, and neither code has been entered.
fn guide_with_two_texts(seconds_apart: Int) -> Guide {
  var guide = Guide.new(rivals, second(0))
  expect begin(edit guide, "a", number(0), 0) == "acme"
  expect begin(edit guide, "b", number(1), seconds_apart) == "bolt"
  guide
}

test "a second text's code earns its carrier nothing" {
  var guide = guide_with_two_texts(1)
  expect send(edit guide, "a", 30) == "bolt"
  expect guide.enter("a", [1], second(40)) == :accepted
  expect begin(edit guide, "c", number(2), 41) == "acme"
}

test "nor does it earn the first text's carrier anything" {
  var guide = Guide.new(rivals, second(0))
  expect begin(edit guide, "a", number(0), 0) == "acme"
  expect send(edit guide, "a", 30) == "bolt"
  expect guide.enter("a", [1], second(40)) == :accepted
  expect begin(edit guide, "b", number(1), 41) == "bolt"
}

test "the first text to a corrected number counts" {
  var guide = guide_with_two_texts(1)
  guide.change_number("a", number(3), second(30))
  expect send(edit guide, "a", 30) == "acme"
  expect begin(edit guide, "c", number(2), 41) == "bolt"
}

test "going back to an earlier number starts nothing afresh" {
  var guide = Guide.new(rivals, second(0))
  expect begin(edit guide, "a", number(0), 0) == "acme"
  guide.change_number("a", number(3), second(10))
  guide.change_number("a", number(0), second(20))
  expect send(edit guide, "a", 30) == "bolt"
  expect begin(edit guide, "b", number(1), 31) == "bolt"
}

test "no later text takes the place of a first one that went to a slowed range" {
  var guide = Guide.new(Policy { ..rivals, unslowed_messages: 1 }, second(0))
  expect begin(edit guide, "a", "+14155550001", 0) == "acme"
  expect begin(edit guide, "b", "+14155550002", 30) == "bolt"

  // This ends the slowdown, and leaves both carriers with a perfect rate.
  expect guide.enter("a", [0], second(31)) == :accepted
  expect send(edit guide, "b", 60) == "acme"
  expect begin(edit guide, "c", number(2), 61) == "acme"
}

test "a first call counts, and a second doesn't" {
  var guide = guide_with_two_texts(0)
  expect send(edit guide, "a", 45, :voice) == "acme"
  expect send(edit guide, "a", 105, :voice) == "bolt"
  expect send(edit guide, "b", 106, :voice) == "bolt"
}
