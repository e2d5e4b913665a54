// Runs the library beside a slow model, which keeps one list of every message and forgets nothing.
// It also checks the rules on what the library really ordered, without the model.

import random
import resend {
  Channel, Decision, Guide, Hold, Order, Policy, Problem, Reason, Route, State, Verdict, Zone,
}

// The limits are tight and the windows short, so that a run meets them all. No signup expires.
const tight = Policy {
  routes: [
    Route { carrier: "acme", channel: :text, prefix: "+", price_cents: 2 },
    Route { carrier: "bolt", channel: :text, prefix: "+", price_cents: 1 },
    Route { carrier: "crow", channel: :text, prefix: "+", price_cents: 3 },
    Route { carrier: "acme", channel: :voice, prefix: "+", price_cents: 5 },
  ],
  signup_allowance_cents: 14,
  range_allowance_cents: 17,
  range_window: 10m,
  zones: [Zone { prefix: "+1", allowance_cents: 24, reserve_cents: 3 }],
  range_reserve_cents: 2,
  number_reserve: 1,
  messages_per_number: 5,
  code_lifetime: 3m,
  signup_lifetime: 10_000h,
  max_wrong_guesses: 3,
  rating_window: 5m,
  longest_countdown: 100s,
  unslowed_messages: 4,
  messages_per_completion: 2,
  slowdown_step: 20s,
  longest_slowdown: 50s,
}

// The first two always share a range, and the third is in it unless a range has seven digits.
const numbers: List<Text> = ["+14155550001", "+14155550002", "+14155560001", "+447700900001"]

fn pick<T: Copy + Owned>(edit rng: random.Rng, choices: [T]) -> T {
  choices[rng.below(choices.size)]
}

// Prefixes overlap, prices tie, and some numbers have no route by one channel.
fn draw_routes(edit rng: random.Rng) -> List<Route> {
  var routes: List<Route> = [
    Route { carrier: "crow", channel: :text, prefix: "+1", price_cents: 3 },
  ]
  for carrier in ["acme", "bolt"] {
    for channel in Channel.all {
      for prefix in ["+", "+1415", "+1415556", "+44"] {
        if rng.below(3) == 0 {
          routes.push(Route {
            carrier,
            channel,
            prefix,
            price_cents: pick(edit rng, [1, 1, 2, 3, 6]),
          })
        }
      }
    }
  }

  rng.shuffle(edit routes)
  routes
}

fn draw_reserve(edit rng: random.Rng, most: Int) -> Int {
  pick(edit rng, [0, 0, 0, min(1, most), most / 2, most])
}

// Zones nest, come in any order, and may leave a number out.
fn draw_zones(edit rng: random.Rng, range_digits: Int) -> List<Zone> {
  var zones = List<Zone>()
  for prefix in ["+", "+1", "+1415", "+1415556", "+4"] {
    if prefix.size <= range_digits + 1 and rng.below(3) == 0 {
      allowance_cents = pick(edit rng, [0, 2, 5, 12, 12, 30, 500])
      zones.push(Zone {
        prefix,
        allowance_cents,
        reserve_cents: draw_reserve(edit rng, allowance_cents),
      })
    }
  }

  rng.shuffle(edit zones)
  zones
}

// Any window or wait may be shorter or longer than any other.
fn draw_policy(edit rng: random.Rng, range_digits: Int) -> Policy {
  first_countdown = pick(edit rng, [5s, 15s, 30s])
  slowdown_step = pick(edit rng, [0s, 10s, 25s])
  range_allowance_cents = pick(edit rng, [2, 5, 12, 30, 500])
  messages_per_number = pick(edit rng, [1, 2, 4, 10, 500])
  Policy {
    routes: draw_routes(edit rng),
    signup_allowance_cents: pick(edit rng, [4, 9, 16, 40]),
    range_allowance_cents,
    range_reserve_cents: draw_reserve(edit rng, range_allowance_cents),
    range_window: pick(edit rng, [20s, 3m, 15m]),
    range_digits,
    zones: draw_zones(edit rng, range_digits),
    messages_per_number,
    number_reserve: draw_reserve(edit rng, messages_per_number - 1),
    code_lifetime: pick(edit rng, [25s, 2m, 6m]),
    signup_lifetime: pick(edit rng, [40s, 3m, 1h]),
    max_wrong_guesses: pick(edit rng, [1, 2, 6]),
    rating_window: pick(edit rng, [30s, 4m, 1h]),
    first_countdown,
    longest_countdown: first_countdown * pick(edit rng, [1, 3, 10]),
    grace: pick(edit rng, [0s, 0s, 2s, first_countdown - 5s, first_countdown - 1us]),
    stuck_after: pick(edit rng, [10s, 40s, 3m]),
    texts_before_call: pick(edit rng, [0, 1, 2, 4]),
    unslowed_messages: pick(edit rng, [1, 3, 10]),
    messages_per_completion: pick(edit rng, [1, 3]),
    slowdown_step,
    longest_slowdown: slowdown_step * pick(edit rng, [1, 4, 12]),
  }
}

data Sent {
  user: Int,
  to: Text,
  route: Route,
  at: Moment,
  expires_at: Moment,
  // The policy when it was sent.
  policy: Policy,
  is_rated: Bool,
  is_vouched: Bool,
  is_canceled: Bool = false,
  is_delivered: Bool = false,
  has_failure: Bool = false,
  completed_at: Moment? = none,
}

data User {
  number: Text,
  allowance_cents: Int,
  max_wrong_guesses: Int,
  // This leaves out its codes, which may last longer.
  expires_at: Moment,
  wrong_guesses: Int = 0,
  is_verified: Bool = false,
  // How often its number has changed, and how often it had when it was last vouched for.
  corrections: Int = 0,
  vouched_after: Int? = none,
}

fn User.is_vouched(self) -> Bool { @vouched_after == @corrections }

data Model {
  policy: Policy,
  now: Moment = Moment.epoch(),
  users: List<User> = [],
  log: List<Sent> = [],
  // When each range may have its next message.
  slowed_until: Map<Text, Moment> = Map(),
  // The outcomes that the run has met.
  seen: Set<Text> = Set(),
}

fn Model.range(self, number: Str) -> Text { number[..@policy.range_digits + 1] }

fn Model.in_range(self, number: Str) -> List<Sent> {
  @log.filter(sent => @range(sent.to) == @range(number))
}

// Finds a number's zone by trying its prefixes, longest first.
fn zone_of(policy: Policy, number: Str) -> Zone? {
  for size in reverse 1..=number.size {
    for zone in policy.zones {
      if zone.prefix == number[..size] { return zone }
    }
  }

  none
}

fn Model.zone_spent(self, prefix: Text, time: Moment) -> Int {
  @log
    .filter(
      sent => time - sent.at < @policy.range_window and zone_of(@policy, sent.to)?.prefix == prefix
    )
    .sum(sent => sent.route.price_cents)
}

fn Model.positions(self, user: Int) -> List<Int> {
  List.filled_by(@log.size, at => at).filter(at => @log[at].user == user)
}

fn Model.gap(self, number: Str) -> Duration {
  recent = @in_range(number).filter(sent => @now - sent.at < @policy.range_window)
  earned = @policy.unslowed_messages
    + @policy.messages_per_completion * recent.count(sent => sent.is_completed())
  (@policy.slowdown_step * (recent.size - earned + 1)).clamp(0s, @policy.longest_slowdown)
}

fn Sent.is_completed(self) -> Bool { @completed_at is not none }

// A price may have changed since.
fn Sent.took(self, route: Route) -> Bool {
  Route { ..@route, price_cents: route.price_cents } == route
}

fn Sent.has_failed(self) -> Bool { @has_failure and not @is_delivered }

fn Model.rate(self, route: Route) -> F64 {
  recent = @log.filter(
    sent => sent.took(route) and sent.is_rated and @now - sent.at < @policy.rating_window
  )
  F64(recent.count(sent => sent.is_completed()) + 5) / F64(recent.size + 5)
}

// Returns the routes that each carrier finds by trying the number's prefixes, longest first.
fn Model.routes_to(self, number: Str, channel: Channel) -> List<Route> {
  var found = List<Route>()
  for size in reverse 1..number.size {
    for route in @policy.routes {
      is_new = found.all(other => other.carrier != route.carrier)
      if is_new and route.channel == channel and route.prefix == number[..size] {
        found.push(route)
      }
    }
  }

  found
}

fn Model.count_recent(self, number: Str, span: Duration, time: Moment) -> Int {
  @log.count(sent => sent.to == number and time - sent.at < span)
}

// The policy as a signup meets it. Unless it's vouched for, each limit is smaller by its reserve.
fn limits(policy: Policy, is_vouched: Bool) -> Policy {
  var smaller = copy policy
  if is_vouched { return smaller }
  smaller.range_allowance_cents -= policy.range_reserve_cents
  smaller.messages_per_number -= policy.number_reserve
  for edit zone in smaller.zones { zone.allowance_cents -= zone.reserve_cents }
  smaller
}

fn Model.is_at_limit(self, user: Int, time: Moment) -> Bool {
  @count_recent(@users[user].number, @policy.range_window, time)
    >= limits(@policy, @users[user].is_vouched()).messages_per_number
}

// Returns all that would stand in a route's way at some time, if nothing else happened before then.
// They're in the order that settles a tie.
fn Model.obstacles(self, user: Int, route: Route, time: Moment) -> List<Reason> {
  number = @users[user].number
  own = @log.filter(sent => sent.user == user)
  tried = own.filter(sent => sent.to == number)
  left = @users[user].allowance_cents - own.sum(sent => sent.route.price_cents)
  limited = limits(@policy, @users[user].is_vouched())
  range_left = limited.range_allowance_cents
    - @in_range(number)
      .filter(sent => time - sent.at < @policy.range_window)
      .sum(sent => sent.route.price_cents)

  var zone_limit = Int.max_value(), zone_spent = 0
  if zone_of(limited, number) is some(zone) {
    zone_limit = zone.allowance_cents
    zone_spent = @zone_spent(zone.prefix, time)
  }

  can_text = @routes_to(number, :text)
    .any(text => text.price_cents <= min(left, min(limited.range_allowance_cents, zone_limit)))

  // A slowed range, the wait for a call and a resend countdown forgive a request that's early.
  on_time = time + @policy.grace
  is_stuck = tried.size >= @policy.texts_before_call or tried.any(sent => {
    sent.route.channel == :voice
      or sent.has_failed()
      or (not sent.is_delivered and on_time - sent.at >= @policy.stuck_after)
  })

  var reasons = List<Reason>()
  if route.price_cents > left { reasons.push(:signup_allowance) }
  if @is_at_limit(user, time) { reasons.push(:number_limit) }
  if route.price_cents > range_left { reasons.push(:range_allowance) }
  if route.price_cents > zone_limit - zone_spent { reasons.push(:zone_allowance) }
  if on_time < (@slowed_until.get(@range(number)) else time) and not @users[user].is_vouched() {
    reasons.push(:range_slowed)
  }

  if route.channel == :voice and can_text and not is_stuck { reasons.push(:texts_not_stuck) }
  if tried.last() is some(latest) {
    countdown = min(@policy.first_countdown * 2.pow(tried.size - 1), @policy.longest_countdown)
    is_skipped = latest.has_failed() and tried.all(sent => not sent.took(route))
    if on_time - latest.at < countdown and not is_skipped { reasons.push(:countdown) }
  } else if @count_recent(number, @policy.first_countdown, time) > 0 {
    reasons.push(:countdown)
  }

  reasons
}

fn Model.allowed(self, user: Int, channel: Channel, time: Moment) -> List<Route> {
  @routes_to(@users[user].number, channel).filter(route => @obstacles(user, route, time).is_empty())
}

// The lowest wins. If routes tie, the first in the policy does.
fn Model.rank(self, user: Int, route: Route) -> (Int, F64, Int, Int) {
  number = @users[user].number
  tries = @log.count(sent => sent.user == user and sent.to == number and sent.took(route))
  (tries, -@rate(route), route.price_cents, @policy.routes.find(route) else panic("it's listed"))
}

fn Model.request(edit self, edit guide: Guide, user: Int, channel: Channel) {
  number = copy @users[user].number
  shown = guide.status("{user}", @now)
  shown_hold = if channel == :text { shown.text } else { shown.voice }

  match guide.request("{user}", channel, @now) {
    :send(order) => {
      expect shown_hold is none
      best = @allowed(user, channel, @now).sorted_by(route => @rank(user, route))
      expect best.first() == order.route
      expect order.to == number and order.message == @positions(user).size
      expect order.expires_at == @now + @policy.code_lifetime

      // Only a signup's first text to a number, and its first call to it, count for a carrier.
      alike =
        @log.count(sent => (sent.user, sent.to, sent.route.channel) == (user, number, channel))
      @log.push(Sent {
        user,
        to: number,
        route: order.route,
        at: @now,
        expires_at: order.expires_at,
        policy: @policy,
        is_rated: alike == 0 and @gap(number) == 0s,
        is_vouched: @users[user].is_vouched(),
      })

      @slowed_until[@range(number)] = @now + @gap(number)
    }
    :hold(hold) => {
      expect shown_hold == hold
      last_held = @now + (hold.wait else 1_000h) - @policy.grace - 1us
      expect @allowed(user, channel, last_held).is_empty()
      routes = @routes_to(number, channel)
      expect (hold.reason == :no_carrier) == routes.is_empty()
      expect routes.is_empty()
        or routes.any(route => @obstacles(user, route, last_held).first() == hold.reason)
      if @is_at_limit(user, last_held) { expect hold.reason == :number_limit }
      @seen.add(if hold.wait is none { "{hold.reason} for good" } else { "{hold.reason}" })

      // Vouching helps if it would allow a message while this hold lasts.
      var vouched = copy self
      vouched.users[user].vouched_after = @users[user].corrections
      expect hold.vouching_helps == not vouched.allowed(user, channel, last_held).is_empty()

      // It can help with a countdown too, but too seldom for every seed to meet that.
      if hold.vouching_helps and hold.reason != :countdown {
        @seen.add("{hold.reason}, until vouched for")
      }

      // The countdown is kept: from the grace before its end, the library itself grants the
      // request.
      if hold.wait is some(wait) {
        expect wait > @policy.grace
        var strict = copy self
        strict.policy.grace = 0s
        for time in [@now + wait - @policy.grace, @now + wait] {
          var later = copy guide
          if time < @ends_at(user) {
            :send(order) = later.request("{user}", channel, time) else panic("it's still held")
            expect @obstacles(user, order.route, time) == []
            for reason in strict.obstacles(user, order.route, time) {
              @seen.add("{reason}, forgiven")
            }
          } else {
            expect later.request("{user}", channel, time) fails :signup_expired | :unknown_signup
          }
        }
      }
    }
  }
}

fn Model.enter(edit self, edit guide: Guide, user: Int, matches: [Int]) {
  matched = matches.map(message => @positions(user)[message])
  live = matched.filter(at => @now < @log[at].expires_at)
  var expected = Verdict.accepted
  if live.is_empty() {
    expected = if matches.is_empty() { :wrong_code } else { :expired_code }
  }

  if matched.any(at => @log[at].is_canceled) { expected = :canceled_code }

  sound = matched.filter(at => not @log[at].has_failed())
  credited = sound.filter(at => live.has(at)).max() else sound.max() else live.max()
  if expected == :accepted and credited is some(at) {
    @log[at].completed_at = @now
    to = copy @log[at].to
    latest = @in_range(to).last()?.at else panic("it has this message")
    @slowed_until[@range(to)] = min(@slowed_until[@range(to)], latest + @gap(to))
  }

  if 0 < live.size < matches.size { @seen.add("{expected}, of mixed ages") }

  expect guide.enter("{user}", matches, @now) == expected
  @seen.add("{expected}")
  if expected == :accepted {
    @users[user].is_verified = true
  } else {
    @users[user].wrong_guesses += 1
  }
}

fn Model.change_number(edit self, edit guide: Guide, user: Int, number: Str) {
  guide.change_number("{user}", number, @now)
  if number == @users[user].number { return }
  @users[user].number = number
  @users[user].corrections += 1
  for at in @positions(user) { @log[at].is_canceled = true }
}

fn Model.vouch(edit self, edit guide: Guide, user: Int) {
  guide.vouch("{user}", @now)
  @users[user].vouched_after = @users[user].corrections
}

fn Model.receipt(edit self, edit guide: Guide, user: Int, message: Int, is_delivered: Bool) {
  guide.receipt("{user}", message, is_delivered, @now)
  at = @positions(user)[message]
  if is_delivered { @log[at].is_delivered = true } else { @log[at].has_failure = true }
}

fn Model.ends_at(self, user: Int) -> Moment {
  var end = @users[user].expires_at
  for at in @positions(user) { end = max(end, @log[at].expires_at) }
  end
}

// A verified signup is remembered for a minute past its end, and any other until its end.
fn Model.kept_until(self, user: Int) -> Moment {
  @ends_at(user) + if @users[user].is_verified { 1m } else { 0s }
}

fn Model.state(self, user: Int) -> State {
  if @users[user].is_verified { return :verified }
  if @users[user].wrong_guesses >= @users[user].max_wrong_guesses { return :locked }
  if @now < @ends_at(user) { :open } else { :expired }
}

fn is_known(edit guide: Guide, user: Int, now: Moment) -> Bool {
  _ = guide.status("{user}", now) catch _ { return false }
  true
}

// A signup that's closed refuses every call but a receipt, and is forgotten within a minute of when
// it may be.
fn Model.try_closed(edit self, edit guide: Guide, user: Int) {
  var refusals = List<Problem>()
  _ = guide.request("{user}", :text, @now) catch e { refusals.push(e) }
  _ = guide.enter("{user}", [0], @now) catch e { refusals.push(e) }
  guide.change_number("{user}", numbers[0], @now) catch e { refusals.push(e) }
  guide.vouch("{user}", @now) catch e { refusals.push(e) }

  expected = if is_known(edit guide, user, @now) {
    "signup_{@state(user)}"
  } else {
    "unknown_signup"
  }

  expect refusals.map(problem => copy problem.name) == List.filled(4, expected)
  expect @now < @kept_until(user) + 1m or expected == "unknown_signup"
  @seen.add(expected)
}

fn Model.compare(self, edit guide: Guide, user: Int, clock: Moment) {
  if @now >= @kept_until(user) and not is_known(edit guide, user, clock) { return }

  own = @log.filter(sent => sent.user == user)
  status = guide.status("{user}", clock)
  expect status.state == @state(user) and status.expires_at == @ends_at(user)
  expect status.number == @users[user].number and status.is_vouched == @users[user].is_vouched()
  expect status.guesses_left == @users[user].max_wrong_guesses - @users[user].wrong_guesses
  expect status.spent_cents == own.sum(sent => sent.route.price_cents)
  expect status.spent_cents <= @users[user].allowance_cents
  expect status.live_messages == List.filled_by(own.size, at => at).filter(at => {
    @state(user) == :open and not own[at].is_canceled and @now < own[at].expires_at
  })
}

fn Model.start(edit self, edit guide: Guide, number: Str) {
  guide.start("{@users.size}", number, @now)
  @users.push(User {
    number,
    allowance_cents: @policy.signup_allowance_cents,
    max_wrong_guesses: @policy.max_wrong_guesses,
    expires_at: @now + @policy.signup_lifetime,
  })
}

// Changes every setting that a restart may, except the rating window: the library can't rate
// messages that a shorter one has let it forget.
fn Model.change_policy(edit self, edit rng: random.Rng) {
  remembered_for = max(@policy.range_window, @policy.first_countdown)
  @policy = Policy {
    ..draw_policy(edit rng, @policy.range_digits),
    range_window: @policy.range_window,
    rating_window: @policy.rating_window,
  }

  // Nor can a longer countdown follow a message that's forgotten, so that restart takes a while.
  @now += max(@policy.first_countdown - remembered_for, 0s)
}

// Usually one message or none, and otherwise a few in any order, as if a code had been sent again.
fn draw_matches(edit rng: random.Rng, messages: Int) -> List<Int> {
  if messages == 0 { return [] }
  List.filled_by(pick(edit rng, [0, 0, 1, 1, 1, 2, 3]), _ => rng.below(messages))
}

// Takes 500 steps with a new Guide.
fn run(policy: Policy, edit rng: random.Rng, changes_policy: Bool = false) -> Model {
  var model = Model { policy }
  var guide = Guide.new(policy, model.now)

  for _ in 0..500 {
    // Multiples of 5 s often land exactly on a limit.
    model.now += 5s * if rng.below(40) == 0 { rng.below(150) } else { rng.below(3) }
    if rng.below(50) == 0 {
      if changes_policy and rng.below(2) == 0 { model.change_policy(edit rng) }

      // The new clock may be behind, and then the Guide's time has to stand at the snapshot's.
      clock = model.now - pick(edit rng, [0s, 1us, 5s])
      guide = Guide.restore(model.policy, guide.save(model.now), clock)
      if not model.users.is_empty() { model.compare(edit guide, model.users.size - 1, clock) }
    }

    number = pick(edit rng, numbers)
    if model.users.size < 4 or rng.below(15) == 0 {
      model.start(edit guide, number)
      continue
    }

    user = model.users.size - 1 - rng.below(4)
    count = model.positions(user).size
    message = if count > 0 { some(rng.below(count)) } else { none }
    if model.state(user) == :open {
      match rng.below(21) {
        0..=8 => model.request(edit guide, user, :text)
        9..=11 => model.request(edit guide, user, :voice)
        12..=15 => if message is some(at) { model.receipt(edit guide, user, at, rng.below(2) == 0) }
        16 | 17 => model.change_number(edit guide, user, number)
        18 => model.vouch(edit guide, user)
        else => model.enter(edit guide, user, draw_matches(edit rng, count))
      }
    } else {
      model.try_closed(edit guide, user)
    }

    // A call about one signup mustn't touch another.
    for other in model.users.size - 4..model.users.size {
      model.compare(edit guide, other, model.now)
    }

    expect guide.zone_report(model.now).map(line => (line.zone, line.spent_cents))
      == model.policy.zones.map(zone => (zone, model.zone_spent(zone.prefix, model.now)))
  }

  for at, last in model.log {
    window = model.log[..at + 1].filter(sent => last.at - sent.at < policy.range_window)
    in_range = window.filter(sent => model.range(sent.to) == model.range(last.to))
    in_zone = window.filter(sent => zone_of(last.policy, sent.to) == zone_of(last.policy, last.to))
    range_left = last.policy.range_allowance_cents - in_range.sum(sent => sent.route.price_cents)
    number_left = last.policy.messages_per_number - window.count(sent => sent.to == last.to)
    expect range_left >= if last.is_vouched { 0 } else { last.policy.range_reserve_cents }
    expect number_left >= if last.is_vouched { 0 } else { last.policy.number_reserve }
    if zone_of(last.policy, last.to) is some(zone) {
      zone_left = zone.allowance_cents - in_zone.sum(sent => sent.route.price_cents)
      expect zone_left >= if last.is_vouched { 0 } else { zone.reserve_cents }
    }

    // Only a signup's own resend may come hard on another message to the same phone.
    earlier = model.log[..at].filter(sent => sent.to == last.to)
    expect earlier.any(sent => sent.user == last.user)
      or earlier.all(sent => last.at - sent.at >= last.policy.first_countdown)
  }

  model
}

test "long runs with restarts agree with the model, and keep within the allowances" {
  set_time_limit(120s)
  var rng = random.new(u64(each(0..40)))
  expect run(Policy { ..tight, grace: each(0s, 10s) }, edit rng).log.size > 20
}

test "so do runs with all sorts of policies, which meet every outcome" {
  var rng = random.new(u64(each(0..6))), seen = Set<Text>()
  for _ in 0..80 {
    range_digits = pick(edit rng, [1, 6, 7])
    policy = draw_policy(edit rng, range_digits)
    seen.add_all(run(policy, edit rng, changes_policy: true).seen)
  }

  outcomes: List<Text> = [
    "no_carrier for good",
    "signup_allowance for good",
    "range_allowance for good",
    "zone_allowance for good",
    "texts_not_stuck for good",
    "range_allowance",
    "zone_allowance",
    "range_slowed",
    "range_slowed, until vouched for",
    "range_allowance, until vouched for",
    "zone_allowance, until vouched for",
    "number_limit, until vouched for",
    "number_limit",
    "countdown",
    "texts_not_stuck",
    "range_slowed, forgiven",
    "countdown, forgiven",
    "texts_not_stuck, forgiven",
    "wrong_code",
    "expired_code",
    "canceled_code",
    "accepted",
    "accepted, of mixed ages",
    "canceled_code, of mixed ages",
    "signup_verified",
    "signup_locked",
    "signup_expired",
    "unknown_signup",
  ]

  expect outcomes.filter(outcome => not seen.has(outcome)) == []
  expect seen.keys().filter(outcome => not outcomes.has(outcome)) == []
}
