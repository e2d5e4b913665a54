// Runs the library beside a slow model, which keeps one list of every message and forgets nothing.
// It also checks the rules on what the library really ordered, without the model.

import random
import resend { Channel, Decision, Guide, Hold, Order, Policy, Reason, Route, Verdict }

// The limits are tight and the windows short, so that a run meets them all. No signup expires.
const tight = Policy {
  routes: [
    Route { carrier: "acme", channel: :text, prefix: "+", price_cents: 2 },
    Route { carrier: "bolt", channel: :text, prefix: "+", price_cents: 1 },
    Route { carrier: "crow", channel: :text, prefix: "+", price_cents: 3 },
    Route { carrier: "acme", channel: :voice, prefix: "+", price_cents: 5 },
  ],
  signup_allowance_cents: 14,
  range_allowance_cents: 17,
  range_window: 10m,
  code_lifetime: 3m,
  signup_lifetime: 10_000h,
  max_wrong_guesses: 3,
  rating_window: 5m,
  longest_countdown: 100s,
  unslowed_messages: 4,
  messages_per_completion: 2,
  slowdown_step: 20s,
  longest_slowdown: 50s,
}

// The first two always share a range, and the third is in it unless a range has seven digits.
const numbers: List<Text> = ["+14155550001", "+14155550002", "+14155560001", "+447700900001"]

fn pick<T: Copy + Owned>(edit rng: random.Rng, choices: [T]) -> T {
  choices[rng.below(choices.size)]
}

// Prefixes overlap, prices tie, and some numbers have no route by one channel.
fn draw_routes(edit rng: random.Rng) -> List<Route> {
  var routes: List<Route> = [
    Route { carrier: "crow", channel: :text, prefix: "+1", price_cents: 3 },
  ]
  for carrier in ["acme", "bolt"] {
    for channel in Channel.all {
      for prefix in ["+", "+1415", "+1415556", "+44"] {
        if rng.below(3) == 0 {
          routes.push(Route {
            carrier,
            channel,
            prefix,
            price_cents: pick(edit rng, [1, 1, 2, 3, 6]),
          })
        }
      }
    }
  }

  rng.shuffle(edit routes)
  routes
}

// Any window or wait may be shorter or longer than any other.
fn draw_policy(edit rng: random.Rng) -> Policy {
  first_countdown = pick(edit rng, [5s, 15s, 30s])
  slowdown_step = pick(edit rng, [0s, 10s, 25s])
  Policy {
    routes: draw_routes(edit rng),
    signup_allowance_cents: pick(edit rng, [4, 9, 16, 40]),
    range_allowance_cents: pick(edit rng, [2, 5, 12, 30, 500]),
    range_window: pick(edit rng, [20s, 3m, 15m]),
    range_digits: pick(edit rng, [1, 6, 7]),
    code_lifetime: pick(edit rng, [25s, 2m, 6m]),
    signup_lifetime: 10_000h,
    max_wrong_guesses: pick(edit rng, [1, 2, 6]),
    rating_window: pick(edit rng, [30s, 4m, 1h]),
    first_countdown,
    longest_countdown: first_countdown * pick(edit rng, [1, 3, 10]),
    stuck_after: pick(edit rng, [10s, 40s, 3m]),
    texts_before_call: pick(edit rng, [0, 1, 2, 4]),
    unslowed_messages: pick(edit rng, [1, 3, 10]),
    messages_per_completion: pick(edit rng, [1, 3]),
    slowdown_step,
    longest_slowdown: slowdown_step * pick(edit rng, [1, 4, 12]),
  }
}

data Sent {
  user: Int,
  to: Text,
  route: Route,
  at: Moment,
  is_rated: Bool,
  is_canceled: Bool = false,
  is_delivered: Bool = false,
  has_failure: Bool = false,
  completed_at: Moment? = none,
}

data User { number: Text, wrong_guesses: Int = 0, is_verified: Bool = false }

data Model {
  policy: Policy,
  now: Moment = Moment.epoch(),
  users: List<User> = [],
  log: List<Sent> = [],
  // When each range may have its next message.
  slowed_until: Map<Text, Moment> = Map(),
  // The outcomes that the run has met.
  seen: Set<Text> = Set(),
}

fn Model.range(self, number: Str) -> Text { number[..@policy.range_digits + 1] }

fn Model.in_range(self, number: Str) -> List<Sent> {
  @log.filter(sent => @range(sent.to) == @range(number))
}

fn Model.positions(self, user: Int) -> List<Int> {
  List.filled_by(@log.size, at => at).filter(at => @log[at].user == user)
}

fn Model.gap(self, number: Str) -> Duration {
  recent = @in_range(number).filter(sent => @now - sent.at < @policy.range_window)
  earned = @policy.unslowed_messages
    + @policy.messages_per_completion * recent.count(sent => sent.is_completed())
  (@policy.slowdown_step * (recent.size - earned + 1)).clamp(0s, @policy.longest_slowdown)
}

fn Sent.is_completed(self) -> Bool { @completed_at is not none }
fn Sent.has_failed(self) -> Bool { @has_failure and not @is_delivered }

fn Model.rate(self, route: Route) -> F64 {
  recent = @log.filter(
    sent => sent.route == route and sent.is_rated and @now - sent.at < @policy.rating_window
  )
  F64(recent.count(sent => sent.is_completed()) + 5) / F64(recent.size + 5)
}

// Returns the routes that each carrier finds by trying the number's prefixes, longest first.
fn Model.routes_to(self, number: Str, channel: Channel) -> List<Route> {
  var found = List<Route>()
  for size in reverse 1..number.size {
    for route in @policy.routes {
      is_new = found.all(other => other.carrier != route.carrier)
      if is_new and route.channel == channel and route.prefix == number[..size] {
        found.push(route)
      }
    }
  }

  found
}

// Returns all that would stand in a route's way at some time, if nothing else happened before then.
fn Model.obstacles(self, user: Int, route: Route, time: Moment) -> List<Reason> {
  number = @users[user].number
  own = @log.filter(sent => sent.user == user)
  tried = own.filter(sent => sent.to == number)
  left = @policy.signup_allowance_cents - own.sum(sent => sent.route.price_cents)
  range_left = @policy.range_allowance_cents
    - @in_range(number)
      .filter(sent => time - sent.at < @policy.range_window)
      .sum(sent => sent.route.price_cents)

  can_text = @routes_to(number, :text)
    .any(text => { text.price_cents <= min(left, @policy.range_allowance_cents) })

  is_stuck = tried.size >= @policy.texts_before_call or tried.any(sent => {
    sent.route.channel == :voice
      or sent.has_failed()
      or (not sent.is_delivered and time - sent.at >= @policy.stuck_after)
  })

  var reasons = List<Reason>()
  if route.price_cents > left { reasons.push(:signup_allowance) }
  if route.price_cents > range_left { reasons.push(:range_allowance) }
  if time < (@slowed_until.get(@range(number)) else time) { reasons.push(:range_slowed) }
  if route.channel == :voice and can_text and not is_stuck { reasons.push(:texts_not_stuck) }
  if tried.last() is some(latest) {
    countdown = min(@policy.first_countdown * 2.pow(tried.size - 1), @policy.longest_countdown)
    is_skipped = latest.has_failed() and tried.all(sent => sent.route != route)
    if time - latest.at < countdown and not is_skipped { reasons.push(:countdown) }
  }

  reasons
}

fn Model.allowed(self, user: Int, channel: Channel, time: Moment) -> List<Route> {
  @routes_to(@users[user].number, channel).filter(route => @obstacles(user, route, time).is_empty())
}

// The lowest wins. If routes tie, the first in the policy does.
fn Model.rank(self, user: Int, route: Route) -> (Int, F64, Int, Int) {
  number = @users[user].number
  tries = @log.count(sent => sent.user == user and sent.to == number and sent.route == route)
  (tries, -@rate(route), route.price_cents, @policy.routes.find(route) else panic("it's listed"))
}

fn Model.request(edit self, edit guide: Guide, user: Int, channel: Channel) {
  number = copy @users[user].number
  shown = guide.status("{user}", @now)
  shown_hold = if channel == :text { shown.text } else { shown.voice }

  match guide.request("{user}", channel, @now) {
    :send(order) => {
      expect shown_hold is none
      best = @allowed(user, channel, @now).sorted_by(route => @rank(user, route))
      expect best.first() == order.route
      expect order.to == number and order.message == @positions(user).size
      expect order.expires_at == @now + @policy.code_lifetime

      @log.push(Sent {
        user,
        to: number,
        route: order.route,
        at: @now,
        is_rated: @gap(number) == 0s,
      })

      @slowed_until[@range(number)] = @now + @gap(number)
    }
    :hold(hold) => {
      expect shown_hold == hold
      last_held = @now + (hold.wait else 1_000h) - 1us
      expect @allowed(user, channel, last_held).is_empty()
      routes = @routes_to(number, channel)
      expect (hold.reason == :no_carrier) == routes.is_empty()
      expect routes.is_empty()
        or routes.any(route => @obstacles(user, route, last_held).has(hold.reason))
      @seen.add(if hold.wait is none { "{hold.reason} for good" } else { "{hold.reason}" })

      // The countdown is kept: when it ends, the library itself grants the request.
      if hold.wait is some(wait) {
        var later = copy guide
        expect wait > 0s and later.request("{user}", channel, @now + wait) is :send(_)
      }
    }
  }
}

fn Model.enter(edit self, edit guide: Guide, user: Int, message: Int?) {
  var expected = Verdict.wrong_code, matches = List<Int>()
  if message is some(position) {
    matches.push(position)
    at = @positions(user)[position]
    sent = copy @log[at]
    expected = if sent.is_canceled {
      :canceled_code
    } else if @now - sent.at >= @policy.code_lifetime {
      :expired_code
    } else {
      :accepted
    }

    if expected == :accepted {
      @log[at].completed_at = @now
      latest = @in_range(sent.to).last()?.at else panic("it has this message")
      @slowed_until[@range(sent.to)] = min(@slowed_until[@range(sent.to)], latest + @gap(sent.to))
    }
  }

  expect guide.enter("{user}", matches, @now) == expected
  @seen.add("{expected}")
  if expected == :accepted {
    @users[user].is_verified = true
  } else {
    @users[user].wrong_guesses += 1
  }
}

fn Model.change_number(edit self, edit guide: Guide, user: Int, number: Str) {
  guide.change_number("{user}", number, @now)
  if number == @users[user].number { return }
  @users[user].number = number
  for at in @positions(user) { @log[at].is_canceled = true }
}

fn Model.receipt(edit self, edit guide: Guide, user: Int, message: Int, is_delivered: Bool) {
  guide.receipt("{user}", message, is_delivered, @now)
  at = @positions(user)[message]
  if is_delivered { @log[at].is_delivered = true } else { @log[at].has_failure = true }
}

fn Model.is_open(self, user: Int) -> Bool {
  not @users[user].is_verified and @users[user].wrong_guesses < @policy.max_wrong_guesses
}

fn Model.compare(self, guide: Guide, user: Int) {
  own = @log.filter(sent => sent.user == user)
  status = guide.status("{user}", @now)
  expect (status.state == :open) == @is_open(user)
  expect status.guesses_left == @policy.max_wrong_guesses - @users[user].wrong_guesses
  expect status.spent_cents == own.sum(sent => sent.route.price_cents)
  expect status.spent_cents <= @policy.signup_allowance_cents
  expect status.live_messages == List.filled_by(own.size, at => at).filter(at => {
    @is_open(user) and not own[at].is_canceled and @now - own[at].at < @policy.code_lifetime
  })
}

// Takes 500 steps with a new Guide.
fn run(policy: Policy, edit rng: random.Rng) -> Model {
  var model = Model { policy }
  var guide = Guide.new(policy, model.now)

  for _ in 0..500 {
    // Multiples of 5 s often land exactly on a limit.
    model.now += 5s * if rng.below(40) == 0 { rng.below(150) } else { rng.below(3) }
    if rng.below(50) == 0 { guide = Guide.restore(policy, guide.save(), model.now) }

    number = pick(edit rng, numbers)
    if model.users.size < 4 or rng.below(15) == 0 {
      guide.start("{model.users.size}", number, model.now)
      model.users.push(User { number })
      continue
    }

    user = model.users.size - 1 - rng.below(4)
    count = model.positions(user).size
    message = if count > 0 { some(rng.below(count)) } else { none }
    if model.is_open(user) {
      match rng.below(20) {
        0..=8 => model.request(edit guide, user, :text)
        9..=11 => model.request(edit guide, user, :voice)
        12..=15 => if message is some(at) { model.receipt(edit guide, user, at, rng.below(2) == 0) }
        16 | 17 => model.change_number(edit guide, user, number)
        else => model.enter(edit guide, user, if rng.below(3) > 0 { message } else { none })
      }
    }

    model.compare(guide, user)
  }

  for first in model.log {
    window =
      model.in_range(first.to).filter(sent => first.at <= sent.at < first.at + policy.range_window)
    expect window.sum(sent => sent.route.price_cents) <= policy.range_allowance_cents
  }

  model
}

test "long runs with restarts agree with the model, and keep within the allowances" {
  var rng = random.new(u64(each(0..40)))
  expect run(tight, edit rng).log.size > 20
}

test "so do runs with all sorts of policies, which meet every outcome" {
  var rng = random.new(u64(each(0..4))), seen = Set<Text>()
  for _ in 0..25 {
    policy = draw_policy(edit rng)
    seen.add_all(run(policy, edit rng).seen)
  }

  outcomes: List<Text> = [
    "no_carrier for good",
    "signup_allowance for good",
    "range_allowance for good",
    "texts_not_stuck for good",
    "range_allowance",
    "range_slowed",
    "countdown",
    "texts_not_stuck",
    "wrong_code",
    "expired_code",
    "canceled_code",
    "accepted",
  ]

  expect outcomes.filter(outcome => not seen.has(outcome)) == []
  expect seen.keys().filter(outcome => not outcomes.has(outcome)) == []
}
