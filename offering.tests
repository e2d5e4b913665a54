// Which carrier a request gets. The other tests of the Guide are in resend.tests, with the helpers
// that both files use.

import random

// Both carriers have a route by each channel.
const rivals = Policy { routes: usual.routes + [route("bolt", :voice, 11)] }

// Each is in a range of its own.
fn number(n: Int) -> Text { "+1{200_000 + n}0000" }

// Runs signups a second apart, each in its own range, in which only one carrier's codes get
// entered. Returns how many went to the other.
fn Guide.count_lost(edit self, working: Str, from: Int, count: Int) -> Int {
  var lost = 0
  for n in from..from + count {
    id = "user {n}"
    if @begin(id, number(n), n).route.carrier == working {
      expect @enter(id, [0], second(n)) == :accepted
    } else {
      lost += 1
    }
  }

  lost
}

data Entry { id: Text, message: Int }

// Acme is the better carrier, but it's down for the third hour.
fn arrives(edit rng: random.Rng, carrier: Str, n: Int) -> Bool {
  percent = if carrier == "bolt" { 80 } else if n / 3_600 == 2 { 0 } else { 99 }
  rng.below(100) < percent
}

// Each carrier has had one first text, and neither code has been entered.
fn guide_with_two_texts(seconds_apart: Int) -> Guide {
  var guide = Guide.new(rivals, second(0))
  expect guide.begin("a", number(0), 0).route.carrier == "acme"
  expect guide.begin("b", number(1), seconds_apart).route.carrier == "bolt"
  guide
}

// A version that rated resends saved this, after a's texts by acme at 0 and by bolt at 30. Don't
// remake it.
const rated_resend: [u8] = embed "tests/golden/rated_resend.snapshot"

// ---- The choice of carrier ----

test "a resend switches carrier, even to one that's dearer and rated lower" {
  var guide = guide_for_ann()
  guide.start("bob", bob, second(0))
  guide.start("cam", "+998900000000", second(0))
  expect guide.order("bob", 0).route.carrier == "acme"
  expect guide.order("cam", 0).route.carrier == "bolt"
  expect guide.order("bob", 100).route.carrier == "bolt"
  expect guide.enter("bob", [0], second(101)) == :accepted

  carriers = [200, 500, 800].map(n => guide.order("ann", n).route.carrier)
  expect carriers == ["acme", "bolt", "acme"]
}

test "a signup's last cents go to a carrier that it can afford" {
  var guide = guide_for_ann(Policy { ..usual, signup_allowance_cents: 4 })
  expect guide.order("ann", 0).route.carrier == "acme"
  expect guide.order("ann", 100).route.carrier == "acme"
  expect guide.request("ann", :text, second(500)) == held(:signup_allowance)
  expect guide.status("ann", second(500)).spent_cents == 4
}

test "traffic leaves a carrier whose codes aren't entered, and tries it again later" {
  var guide = Guide.new(usual, second(0))
  expect guide.count_lost("bolt", from: 0, count: 3600) == 1
  expect guide.count_lost("bolt", from: 3600, count: 100) == 1

  // Acme is at 5 in 6, so bolt has to fall to that.
  expect guide.count_lost("acme", from: 3700, count: 1000) == 601
}

test "the better carrier gets its traffic back after an outage" {
  set_time_limit(120s)
  var rng = random.new(u64(each(0..5))), guide = Guide.new(rivals, second(0))
  var entries = Map<Int, List<Entry>>(), resends = Map<Int, (Text, Bool)>()
  var firsts = List<Text>()

  for n in 0..8 * 3_600 {
    for entry in entries.swap_remove(n) else [] {
      expect guide.enter(entry.id, [entry.message], second(n)) == :accepted
    }

    if resends.swap_remove(n) is some((id, is_reachable)) {
      if arrives(edit rng, guide.order(id, n).route.carrier, n) and is_reachable {
        entries.get_or_insert(n + 15, []).push(Entry { id, message: 1 })
      }
    }

    if n % 2 == 0 {
      id = "user {n}"
      is_reachable = rng.below(100) >= 15
      carrier = guide.begin(id, number(n), n).route.carrier
      if n >= 5 * 3_600 { firsts.push(carrier) }
      if arrives(edit rng, carrier, n) and is_reachable {
        entries.get_or_insert(n + 15, []).push(Entry { id, message: 0 })
      } else {
        resends[n + 30] = (id, is_reachable)
      }
    }
  }

  expect firsts.count(carrier => carrier == "acme") * 100 / firsts.size >= 90
}

// ---- Which messages count toward a carrier's rate ----

test "a second text doesn't count against its carrier, even after a restart" {
  var guide = Guide.new(rivals, second(0))
  expect guide.begin("a", number(0), 0).route.carrier == "acme"
  expect guide.order("a", 30).route.carrier == "bolt"
  if each(false, true) {
    guide = Guide.restore(rivals, guide.save(second(30)), second(30))
  }

  expect guide.begin("b", number(1), 31).route.carrier == "bolt"
  expect guide.begin("c", number(2), 32).route.carrier == "acme"
}

test "one that an earlier version counted still does, as sent and as completed" {
  var guide = Guide.restore(rivals, rated_resend, second(30))
  is_entered = each(false, true)
  if is_entered { expect guide.enter("a", [1], second(30)) == :accepted }
  expect guide.begin("b", number(1), 31).route.carrier == if is_entered { "bolt" } else { "acme" }
}

test "a second text's code earns its carrier nothing" {
  var guide = guide_with_two_texts(1)
  expect guide.order("a", 30).route.carrier == "bolt"
  expect guide.enter("a", [1], second(40)) == :accepted
  expect guide.begin("c", number(2), 41).route.carrier == "acme"
}

test "nor does it earn the first text's carrier anything" {
  var guide = Guide.new(rivals, second(0))
  expect guide.begin("a", number(0), 0).route.carrier == "acme"
  expect guide.order("a", 30).route.carrier == "bolt"
  expect guide.enter("a", [1], second(40)) == :accepted
  expect guide.begin("b", number(1), 41).route.carrier == "bolt"
}

test "the first text to a corrected number counts" {
  var guide = guide_with_two_texts(1)
  guide.change_number("a", number(3), second(30))
  expect guide.order("a", 30).route.carrier == "acme"
  expect guide.begin("c", number(2), 41).route.carrier == "bolt"
}

test "going back to an earlier number starts nothing afresh" {
  var guide = Guide.new(rivals, second(0))
  expect guide.begin("a", number(0), 0).route.carrier == "acme"
  guide.change_number("a", number(3), second(10))
  guide.change_number("a", number(0), second(20))
  expect guide.order("a", 30).route.carrier == "bolt"
  expect guide.begin("b", number(1), 31).route.carrier == "bolt"
}

test "no later text takes the place of a first one that went to a slowed range" {
  var guide = Guide.new(Policy { ..rivals, unslowed_messages: 1 }, second(0))
  expect guide.begin("a", "+14155550001", 0).route.carrier == "acme"
  expect guide.begin("b", "+14155550002", 30).route.carrier == "bolt"

  // This ends the slowdown, and leaves both carriers with a perfect rate.
  expect guide.enter("a", [0], second(31)) == :accepted
  expect guide.order("b", 60).route.carrier == "acme"
  expect guide.begin("c", number(2), 61).route.carrier == "acme"
}

test "a first call counts, and a second doesn't" {
  var guide = guide_with_two_texts(0)
  expect guide.order("a", 45, :voice).route.carrier == "acme"
  expect guide.order("a", 105, :voice).route.carrier == "bolt"
  expect guide.order("b", 106, :voice).route.carrier == "bolt"
}

test "a slowed range's messages don't count against a carrier" {
  var guide = Guide.new(strict, second(0))
  for n in 0..20 { expect guide.request_nearby("bot {n}", n * 100) is :send(_) }
  rates = usual.routes.map(each => guide.ratings.rate(each, 1h, second(2000)))
  expect rates == [833_333, 833_333, 1_000_000]
}

test "a restart with a longer rating window doesn't rate a carrier above a perfect one" {
  brief = Policy { routes: [route("bolt", :text, 3)], rating_window: 1m }
  var guide = Guide.new(brief, second(0))
  for n in 0..10 { expect guide.request_nearby("early {n}", 0) is :send(_) }
  expect guide.request_nearby("late", 120) is :send(_)

  // Three of bolt's eleven codes are entered, before or after the restart.
  is_restarted_first = each(false, true)
  if is_restarted_first {
    guide = Guide.restore(usual, guide.save(second(120)), second(120))
  }

  for n in 0..3 {
    expect guide.enter("early {n}", [0], second(120)) == :accepted
  }

  guide = Guide.restore(usual, guide.save(second(120)), second(120))

  guide.start("bob", bob, second(120))
  expect guide.order("bob", 120).route.carrier == "acme"
}

// ---- A code that went in several messages ----

test "a code that went in a first text and a resend earns neither carrier anything" {
  has_rival_text = each(true, false)
  var guide = Guide.new(usual, second(0))
  expect guide.begin("a", ann, 0).route.carrier == "acme"
  if has_rival_text { expect guide.begin("b", kim, 1).route.carrier == "bolt" }
  expect guide.order("a", 30).route.carrier == "bolt"
  expect guide.enter("a", each([0, 1], [1, 0]), second(40)) == :accepted

  // With b's text the rates tie, so a gain for bolt would show. Without it, one for acme would.
  expect guide.begin("c", lola, 41).route.carrier == if has_rival_text { "acme" } else { "bolt" }
}

test "a code that went in a first text and a first call is credited to the call" {
  var guide = guide_with_two_texts(0)
  expect guide.order("a", 45, :voice).route.carrier == "acme"
  expect guide.enter("a", each([0, 1], [1, 0]), second(50)) == :accepted
  expect guide.order("b", 51, :voice).route.carrier == "acme"
}

test "a first text is credited if the resend with its code failed, even once it has expired" {
  var guide = guide_for_ann()
  guide.start("bob", bob, second(0))
  expect guide.order("bob", 0).route.carrier == "acme"
  expect guide.order("bob", 100).route.carrier == "bolt"
  guide.receipt("bob", 1, false, second(101))

  n = each(102, 600)
  expect guide.enter("bob", [0, 1], second(n)) == :accepted
  expect guide.order("ann", n).route.carrier == "acme"
}
