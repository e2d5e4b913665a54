// Runs the library beside a slow model, which keeps one list of every message and forgets nothing.
// It also checks the rules on what the library really ordered, without the model.

import random
import resend { Channel, Decision, Guide, Hold, Order, Policy, Reason, Route, Verdict }

// The limits are tight and the windows short, so that a run meets them all. No signup expires.
const policy = Policy {
  routes: [
    Route { carrier: "acme", channel: :text, prefix: "+", price_cents: 2 },
    Route { carrier: "bolt", channel: :text, prefix: "+", price_cents: 1 },
    Route { carrier: "crow", channel: :text, prefix: "+", price_cents: 3 },
    Route { carrier: "acme", channel: :voice, prefix: "+", price_cents: 5 },
  ],
  signup_allowance_cents: 14,
  range_allowance_cents: 17,
  range_window: 10m,
  code_lifetime: 3m,
  signup_lifetime: 10_000h,
  max_wrong_guesses: 3,
  rating_window: 5m,
  longest_countdown: 100s,
  unslowed_messages: 4,
  messages_per_completion: 2,
  slowdown_step: 20s,
  longest_slowdown: 50s,
}

// The first two share a range.
const numbers: List<Text> = ["+14155550001", "+14155550002", "+447700900001"]

data Sent {
  user: Int,
  to: Text,
  route: Route,
  at: Moment,
  is_rated: Bool,
  is_canceled: Bool = false,
  is_delivered: Bool = false,
  has_failure: Bool = false,
  completed_at: Moment? = none,
}

data User { number: Text, wrong_guesses: Int = 0, is_verified: Bool = false }

data Model {
  now: Moment = Moment.epoch(),
  users: List<User> = [],
  log: List<Sent> = [],
  // When each range may have its next message.
  slowed_until: Map<Text, Moment> = Map(),
}

fn range(number: Str) -> Text { number[..8] }

fn Model.in_range(self, number: Str) -> List<Sent> {
  @log.filter(sent => range(sent.to) == range(number))
}

fn Model.positions(self, user: Int) -> List<Int> {
  List.filled_by(@log.size, at => at).filter(at => @log[at].user == user)
}

fn Model.gap(self, number: Str) -> Duration {
  recent = @in_range(number).filter(sent => @now - sent.at < 10m)
  steps = recent.size - 3 - 2 * recent.count(sent => sent.is_completed())
  (20s * steps).clamp(0s, 50s)
}

fn Sent.is_completed(self) -> Bool { @completed_at is not none }
fn Sent.has_failed(self) -> Bool { @has_failure and not @is_delivered }

fn Model.rate(self, route: Route) -> F64 {
  recent = @log.filter(sent => sent.route == route and sent.is_rated and @now - sent.at < 5m)
  F64(recent.count(sent => sent.is_completed()) + 5) / F64(recent.size + 5)
}

// Returns the routes that could be used at some time, if nothing else happened before then.
fn Model.allowed(self, user: Int, channel: Channel, time: Moment) -> List<Route> {
  number = @users[user].number
  own = @log.filter(sent => sent.user == user)
  tried = own.filter(sent => sent.to == number)
  left = 14 - own.sum(sent => sent.route.price_cents)
  range_left =
    17 - @in_range(number).filter(sent => time - sent.at < 10m).sum(sent => sent.route.price_cents)
  is_stuck = tried.size >= 2 or tried.any(sent => {
    sent.has_failed() or (not sent.is_delivered and time - sent.at >= 45s)
  })

  if time < (@slowed_until.get(range(number)) else time) or (channel == :voice and not is_stuck) {
    return []
  }

  policy.routes.filter(route => {
    if route.channel != channel or route.price_cents > min(left, range_left) { return false }
    latest = tried.last() else return true
    countdown = match tried.size {
      1 => 30s
      2 => 60s
      else => 100s
    }

    time - latest.at >= countdown
      or (latest.has_failed() and tried.all(sent => sent.route != route))
  })
}

fn Model.request(edit self, edit guide: Guide, user: Int, channel: Channel) {
  number = copy @users[user].number
  shown = guide.status("{user}", @now)
  shown_hold = if channel == :text { shown.text } else { shown.voice }

  match guide.request("{user}", channel, @now) {
    :send(order) => {
      expect shown_hold is none
      best = @allowed(user, channel, @now).sorted_by(route => {
        tries = @log.count(sent => sent.user == user and sent.to == number and sent.route == route)
        (tries, -@rate(route), route.price_cents)
      })

      expect best.first() == order.route
      expect order.to == number and order.message == @positions(user).size
      expect order.expires_at == @now + 3m

      @log.push(Sent {
        user,
        to: number,
        route: order.route,
        at: @now,
        is_rated: @gap(number) == 0s,
      })

      @slowed_until[range(number)] = @now + @gap(number)
    }
    :hold(hold) => {
      expect shown_hold == hold
      expect @allowed(user, channel, @now + (hold.wait else 1_000h) - 1us).is_empty()

      // The countdown is kept: when it ends, the library itself grants the request.
      if hold.wait is some(wait) {
        var later = copy guide
        expect wait > 0s and later.request("{user}", channel, @now + wait) is :send(_)
      }
    }
  }
}

fn Model.enter(edit self, edit guide: Guide, user: Int, message: Int?) {
  var expected = Verdict.wrong_code, matches = List<Int>()
  if message is some(position) {
    matches.push(position)
    at = @positions(user)[position]
    sent = copy @log[at]
    expected = if sent.is_canceled {
      :canceled_code
    } else if @now - sent.at >= 3m {
      :expired_code
    } else {
      :accepted
    }

    if expected == :accepted {
      @log[at].completed_at = @now
      latest = @in_range(sent.to).last()?.at else panic("it has this message")
      @slowed_until[range(sent.to)] = min(@slowed_until[range(sent.to)], latest + @gap(sent.to))
    }
  }

  expect guide.enter("{user}", matches, @now) == expected
  if expected == :accepted {
    @users[user].is_verified = true
  } else {
    @users[user].wrong_guesses += 1
  }
}

fn Model.change_number(edit self, edit guide: Guide, user: Int, number: Str) {
  guide.change_number("{user}", number, @now)
  if number == @users[user].number { return }
  @users[user].number = number
  for at in @positions(user) { @log[at].is_canceled = true }
}

fn Model.receipt(edit self, edit guide: Guide, user: Int, message: Int, is_delivered: Bool) {
  guide.receipt("{user}", message, is_delivered, @now)
  at = @positions(user)[message]
  if is_delivered { @log[at].is_delivered = true } else { @log[at].has_failure = true }
}

fn Model.is_open(self, user: Int) -> Bool {
  not @users[user].is_verified and @users[user].wrong_guesses < 3
}

fn Model.compare(self, guide: Guide, user: Int) {
  own = @log.filter(sent => sent.user == user)
  status = guide.status("{user}", @now)
  expect (status.state == :open) == @is_open(user)
  expect status.guesses_left == 3 - @users[user].wrong_guesses
  expect status.spent_cents == own.sum(sent => sent.route.price_cents) and status.spent_cents <= 14
  expect status.live_messages == List.filled_by(own.size, at => at).filter(at => {
    @is_open(user) and not own[at].is_canceled and @now - own[at].at < 3m
  })
}

test "long runs with restarts agree with the model, and keep within the allowances" {
  var rng = random.new(u64(each(0..40))), model = Model {}
  var guide = Guide.new(policy, model.now)

  for _ in 0..500 {
    // Multiples of 5 s often land exactly on a limit.
    model.now += 5s * if rng.below(40) == 0 { rng.below(150) } else { rng.below(3) }
    if rng.below(50) == 0 { guide = Guide.restore(policy, guide.save(), model.now) }

    number = numbers[rng.below(3)]
    if model.users.size < 4 or rng.below(15) == 0 {
      guide.start("{model.users.size}", number, model.now)
      model.users.push(User { number })
      continue
    }

    user = model.users.size - 1 - rng.below(4)
    count = model.positions(user).size
    message = if count > 0 { some(rng.below(count)) } else { none }
    if model.is_open(user) {
      match rng.below(20) {
        0..=8 => model.request(edit guide, user, :text)
        9..=11 => model.request(edit guide, user, :voice)
        12..=15 => if message is some(at) { model.receipt(edit guide, user, at, rng.below(2) == 0) }
        16 | 17 => model.change_number(edit guide, user, number)
        else => model.enter(edit guide, user, if rng.below(3) > 0 { message } else { none })
      }
    }

    model.compare(guide, user)
  }

  expect model.log.size > 20
  for first in model.log {
    window = model.in_range(first.to).filter(sent => first.at <= sent.at < first.at + 10m)
    expect window.sum(sent => sent.route.price_cents) <= 17
  }
}
