// Decides how and when to send a signup code again.
//
// A service reports what happens to each signup, and sends only the messages that its Guide orders.
// The Guide never sees a code, and does no input or output. Each call is told the time.
//
// This file has the calls, and what each one promises. The module has four more parts:
// - offering.stet works out what a request would get.
// - bookkeeping.stet records an order, and forgets what's over.
// - specs.stet defines the terms that the claims use.
// - laws.stet has the claims about several calls.

pub module

// A panic would cost the service every signup in progress.
must only panic explicitly

part bookkeeping, laws, offering, specs

import ./core/inboxes { Inboxes }
import ./core/ledger { Ledger }
import ./core/offers { Candidate, Merit, Obstacle, Offer }
import ./core/pacing { Pacing }
import ./core/phone
import ./core/policy as policies
import ./core/ratings { Ratings }
import ./core/routes
import ./core/signup as signups { Signup }
import ./core/snapshot as snapshots { Snapshot }
import ./core/timing
import ./core/zones

pub type Policy = policies.Policy
pub type Route = routes.Route
pub type Zone = zones.Zone
pub type Channel = routes.Channel
pub type Reason = offers.Reason
pub type State = signups.State
pub type Verdict = signups.Verdict

// Why a Guide couldn't be made.
pub type SetupError = bad_policy(Text) | bad_snapshot(Text) | clock_behind(Text)

pub type Problem =
  | invalid_number
  | duplicate_signup
  | unknown_signup
  | unknown_message
  | signup_verified
  | signup_locked
  | signup_expired

// Follows all of one service's signups, and the limits that they share.
//
// Its clock is `ledger.now`, which is the latest time that it has been given, and so never goes
// back. Here `time` is what a caller says, and `now` is the Guide's own time.
pub type Guide {
  policy: Policy,
  signups: Map<Text, Signup> = Map(),
  ledger: Ledger,
  ratings: Ratings,
  pacing: Pacing,
  inboxes: Inboxes,
  next_sweep: Moment,
}
  claim @policy.is_sound()
  claim @ledger.allowance_cents == @policy.range_allowance_cents
  claim @ledger.zones == @policy.zones
  claim @ledger.window == @policy.range_window
  claim every method { @policy == old @policy }
  claim every method { identical(@ledger.inherited, old @ledger.inherited) }

  // Only a request spends anything.
  claim every pub method except [request] { @ledger.history == old @ledger.history }

  // Only a request counts against a carrier, and only an entry counts for one.
  claim every pub method except [request] { Ratings.add never called }
  claim every pub method except [enter] { Ratings.complete never called }

  // No failure, correction or verification changes what a number has been sent.
  claim every pub method except [request] { @counts_order(old self, none) }

  // Unless a number is changed or a code is entered, every code that would have worked still does.
  claim every pub method except [change_number, enter] {
    every id: Text, message: Int, later: Moment {
      if later >= @ledger.now and (old self).accepts(id, message, later) {
        @accepts(id, message, later)
      }
    }
  }

  // Whatever the call, a code only stops working early if its own signup has been verified or
  // locked, or has another number.
  claim every pub method {
    every id: Text, message: Int, later: Moment {
      if later >= @ledger.now and (old self).accepts(id, message, later) {
        @signups.get(id) is some(after)
          and (after.accepts(message, later)
            or after.is_verified
            or after.wrong_guesses == after.max_wrong_guesses
            or after.number != (old @signups)[id].number)
      }
    }
  }

  // Only an entry verifies a signup or uses up a guess.
  claim every pub method except [enter] {
    every id, before in old @signups {
      if @ledger.now < before.ends_at {
        @signups.get(id) is some(after)
          and after.is_verified == before.is_verified
          and after.wrong_guesses == before.wrong_guesses
      }
    }
  }

  // Until a signup has expired, no call forgets it, gives its guesses back or raises its limits.
  claim every pub method {
    every id, before in old @signups {
      if @ledger.now < before.ends_at {
        @signups.get(id) is some(after) and after.continues(before)
      }
    }
  }

  // For a minute past its end, no call forgets a verified signup, or changes its number or its end.
  claim every pub method {
    every id, before in old @signups {
      if before.is_verified and @ledger.now - before.ends_at < 1m {
        @signups.get(id) is some(after)
          and after.is_verified
          and (after.number, after.ends_at) == (before.number, before.ends_at)
      }
    }
  }

  // Only the service's word makes a signup vouched for, and only for the number that it has then.
  claim every pub method except [vouch] {
    every id, after in @signups {
      if after.is_vouched {
        (old @signups).get(id) is some(before)
          and before.is_vouched
          and before.number == after.number
      }
    }
  }

  // That lasts until its number changes.
  claim every pub method {
    every id, before in old @signups {
      if before.is_vouched and @ledger.now < before.ends_at {
        @signups.get(id) is some(after) and (after.is_vouched or after.number != before.number)
      }
    }
  }

// Returns the usual settings. They have no routes.
export fn default_policy() -> Policy { Policy {} }

export fn Guide.new(policy: Policy, now: Moment) -> Guide fails SetupError {
  claim if succeeds { result.policy == policy and result.ledger.now == now }
  claim if succeeds { result.signups.is_empty() }

  if policies.fault_in(policy) is some(reason) { fail :bad_policy(reason) }
  Guide {
    policy,
    ledger: Ledger.new(policy.range_allowance_cents, policy.zones, policy.range_window, now),
    ratings: Ratings.new(),
    pacing: Pacing.new(),
    inboxes: Inboxes.new(),
    next_sweep: now,
  }
}

// Returns everything that the Guide remembers, apart from its policy. That includes phone numbers.
// It's dated, so that a clock that's behind can't revive a code that expired since the last call.
export fn Guide.save(self, time: Moment) -> List<u8> {
  claim snapshots.is_intact(result)

  Snapshot {
    taken_at: max(@ledger.now, time),
    range_digits: @policy.range_digits,
    range_window: @policy.range_window,
    charges: @ledger.charges(),
    signups: @signups,
    ratings: @ratings,
    pacing: @pacing,
    inboxes: @inboxes,
  }.encode()
}

// How far a clock may be behind a snapshot. Until it catches up, the Guide's time stands still, so
// no code expires and no countdown ends.
const max_clock_lag = 5s

// Carries on from what `save` returned. The policy may have changed, except in what a range is and
// in its window. Signups in progress keep the allowance and the guesses that they began with.
export fn Guide.restore(policy: Policy, saved: [u8], time: Moment) -> Guide fails SetupError {
  claim if succeeds { result.policy == policy }
  claim if succeeds { snapshots.is_intact(saved) }

  if policies.fault_in(policy) is some(reason) { fail :bad_policy(reason) }
  snapshot = snapshots.decode(saved) else fail :bad_snapshot("it's damaged, or isn't a snapshot")
  if not snapshot.charges.all((_, own) => ledger.is_well_kept(own, snapshot.taken_at)) {
    fail :bad_snapshot("its charges are out of order")
  }

  if snapshot.range_digits != policy.range_digits or snapshot.range_window != policy.range_window {
    fail :bad_policy("the snapshot has other range digits or another range window")
  }

  lag = snapshot.taken_at - time
  if lag > max_clock_lag {
    fail :clock_behind("by {lag}, and at most {max_clock_lag} is allowed")
  }

  now = max(time, snapshot.taken_at)
  Guide {
    policy,
    signups: snapshot.signups,
    ledger: Ledger.resume(
      policy.range_allowance_cents, policy.zones, policy.range_window, now, snapshot.charges,
    ),
    ratings: snapshot.ratings,
    pacing: snapshot.pacing,
    inboxes: snapshot.inboxes,
    next_sweep: now,
  }
}

// Begins a signup, under an id that the service chooses. Nothing is sent until it's requested.
export fn Guide.start(edit self, id: Str, number: Str, time: Moment) fails Problem {
  claim @only_touches(old self, id, time)
  claim if fails { @leaves_alone(old self, id) }
  claim if phone.parse(number) is not none and not (old @signups).has(id) { succeeds }
  claim if succeeds {
    @signups.get(id) is some(signup)
      and phone.parse(number) == signup.number
      and signup.allowance_cents == @policy.signup_allowance_cents
      and signup.max_wrong_guesses == @policy.max_wrong_guesses
      and signup.ends_at == @ledger.now + @policy.signup_lifetime
      and signup.messages.is_empty()
      and signup.wrong_guesses == 0
      and not signup.is_verified
      and not signup.is_vouched
  }

  now = @advance(time)
  destination = phone.parse(number) else fail :invalid_number
  if @signups.has(id) { fail :duplicate_signup }

  @signups[id] = Signup.new(
    destination,
    @policy.signup_allowance_cents,
    @policy.max_wrong_guesses,
    now + @policy.signup_lifetime,
  )
}

// A message that the service should send now. It has already been charged for.
pub data Order {
  // The message's position among its signup's, from 0. Keep it with the code.
  message: Int,
  to: Text,
  route: Route,
  expires_at: Moment,
}

// Why a message can't be sent now, as the service should show it.
pub data Hold {
  reason: Reason,
  // A request is granted from the policy's grace before this ends. It's none if time alone won't
  // help.
  wait: Duration? = none,
  // Whether a vouched signup would be granted its request, or have a shorter wait, or have a wait
  // where this has none.
  vouching_helps: Bool = false,
}

pub type Decision = send(Order) | hold(Hold)

// Asks for a code to be sent, for the first time or again.
export fn Guide.request(edit self, id: Str, channel: Channel, time: Moment) -> Decision
    fails Problem {
  claim @only_touches(old self, id, time)
  claim if fails or result is :hold(_) { @leaves_alone(old self, id) }
  claim every other, after in @signups {
    after.wrong_guesses == (old @signups)[other].wrong_guesses
  }

  claim succeeds == (old self).is_open(id, @ledger.now)
  claim (succeeds and result is :send(_)) == (old self).would_grant(id, channel, @ledger.now)

  // A hold lasts until just the grace before its wait ends.
  claim if succeeds and result is :hold(hold) and @policy.grace_fits(@ledger.now) {
    @lasts_as_shown(hold, @signups[id], channel, @ledger.now)
  }

  // The new code works for its whole lifetime.
  claim if succeeds and result is :send(order) {
    order.expires_at == @ledger.now + @policy.code_lifetime and every later: Moment {
      if later < order.expires_at { @accepts(id, order.message, later) }
    }
  }

  // An order takes the policy's route to the signup's number, by the channel that was asked for.
  claim if succeeds and result is :send(order) {
    order.to == (old @signups)[id].number and order.route.applies(@policy.routes, order.to, channel)
  }

  // It's remembered as the signup's next message.
  claim if succeeds and result is :send(order) {
    order.message == (old @signups)[id].messages.size
      and @signups[id].messages.size == order.message + 1
      and @signups[id].messages.last() is some(message)
      and (message.to, message.route) == (order.to, order.route)
      and (message.sent_at, message.expires_at) == (@ledger.now, order.expires_at)
  }

  // An order is charged in full to its signup and to its range, and nothing else is.
  claim if succeeds and result is :send(order) {
    @signups[id].spent_cents == (old @signups)[id].spent_cents + order.route.price_cents
      and order.to == @signups[id].number
      and @ledger.history == old @ledger.history + [@entry_for(order)]
  } else {
    @ledger.history == old @ledger.history
  }

  // An order counts against its number, and takes no window past the limit.
  claim if succeeds and result is :send(order) {
    @counts_order(old self, order.to) and every later: Moment {
      if later >= @ledger.now {
        @inboxes.recent(order.to, @policy.range_window, later) <= @policy.messages_per_number
      }
    }
  } else {
    @counts_order(old self, none)
  }

  // Unless the signup is vouched for, an order leaves every reserve whole.
  claim if succeeds and result is :send(order) and not (old @signups)[id].is_vouched {
    every later: Moment {
      if later >= @ledger.now { @has_reserves(order.to, later) }
    }
  }

  // A hold says whether vouching would help. What that comes to is proved in laws.stet.
  claim if succeeds and result is :hold(hold) {
    hold.vouching_helps == @gains_by_vouching(@signups[id], channel, @ledger.now)
  }

  // Starting over skips no countdown.
  claim if succeeds and result is :send(order) {
    (old @signups)[id].messages.any(message => message.to == order.to)
      or (old @inboxes).recent(order.to, @policy.first_countdown, @ledger.now) == 0
  }

  // A resend by the same channel never counts toward a carrier's rate. A message that isn't counted
  // is marked so, and then `enter` gives no credit for it.
  claim before Ratings.add(_, _, _) {
    every earlier in (old @signups)[id].messages {
      earlier.to != (old @signups)[id].number or earlier.route.channel != channel
    }
  }

  claim if succeeds and result is :send(order) {
    @signups[id].messages[order.message].is_rated == (Ratings.add called)
  }

  now = @advance(time)
  signup = @signups.get(id) else fail :unknown_signup
  check_open(signup, now)

  // Without these, the claim about `would_grant` takes a long search.
  prove (old self).is_open(id, now) and identical(signup, (old @signups)[id])
  prove @can_send(signup, channel, now) == (old self).can_send(signup, channel, now)

  match @offer(signup, channel, now) {
    :ready(route) => {
      prove (old self).is_ready(signup, route, now)
      prove signup.messages.any(message => message.to == signup.number)
        or (old @inboxes).recent(signup.number, @policy.first_countdown, now) == 0
      :send(@send(id, route))
    }
    :blocked(obstacle) => :hold(@hold_for(obstacle, signup, channel, now))
  }
}

// Reports a carrier's receipt for a message. If the carrier refused to take it, report a failure.
export fn Guide.receipt(edit self, id: Str, message: Int, is_delivered: Bool, time: Moment)
    fails Problem {
  claim @only_touches(old self, id, time)
  claim if fails { @leaves_alone(old self, id) }

  // It's taken for any message of a signup that's remembered, and changes just that one's delivery.
  claim succeeds == (@signups.get(id) is some(signup) and 0 <= message < signup.messages.size)
  claim if succeeds {
    before = (old @signups)[id]
    was = before.messages[message]
    delivery: signups.Delivery = if is_delivered or was.delivery == :delivered {
      :delivered
    } else {
      :failed
    }

    @signups[id].number == before.number
      and @signups[id].messages
        == before.messages.with_item_at(message, signups.Message { ..was, delivery })
  }

  _ = @advance(time)
  edit signup = @signups.get(id) else fail :unknown_signup
  if not 0 <= message < signup.messages.size { fail :unknown_message }
  signup.note_receipt(message, is_delivered)
}

// Corrects a signup's number, which cancels every code so far and ends any vouching. The same
// number changes nothing.
export fn Guide.change_number(edit self, id: Str, number: Str, time: Moment) fails Problem {
  claim @only_touches(old self, id, time)
  claim if fails or @signups[id].number == (old @signups)[id].number { @leaves_alone(old self, id) }

  // An open signup can always be corrected.
  claim succeeds == (phone.parse(number) is not none and (old self).is_open(id, @ledger.now))
  claim if succeeds { phone.parse(number) == @signups[id].number }
  claim if succeeds and @signups[id].number != (old @signups)[id].number {
    every message in @signups[id].messages { message.is_canceled }
  }

  now = @advance(time)
  destination = phone.parse(number) else fail :invalid_number
  edit signup = @signups.get(id) else fail :unknown_signup
  check_open(signup, now)
  signup.change_number(destination)
}

// Says that a real person is behind a signup, as after a CAPTCHA. Until its number changes, it
// doesn't wait for a slowed range, and may use the reserves.
export fn Guide.vouch(edit self, id: Str, time: Moment) fails Problem {
  claim @only_touches(old self, id, time)
  claim if fails or (old @signups)[id].is_vouched { @leaves_alone(old self, id) }
  claim succeeds == (old self).is_open(id, @ledger.now)
  claim if succeeds { @signups[id].is_vouched }

  // Nothing else about the signup changes, or about what may be sent.
  claim if succeeds { identical(@signups[id], (old @signups)[id].vouched()) }
  claim every signup: Signup, channel: Channel, later: Moment {
    if later >= @ledger.now {
      @can_send(signup, channel, later) == (old self).can_send(signup, channel, later)
    }
  }

  now = @advance(time)
  edit signup = @signups.get(id) else fail :unknown_signup
  check_open(signup, now)
  signup.vouch()
}

// Judges a code that was entered. `matches` lists the signup's messages whose code it equals, and
// so is empty for a wrong guess. Any verdict but `accepted` uses up a guess.
export fn Guide.enter(edit self, id: Str, matches: [Int], time: Moment) -> Verdict fails Problem {
  claim @only_touches(old self, id, time)
  claim if fails { @leaves_alone(old self, id) }

  // Every entry in an open signup gets a verdict, so no wrong guess is free.
  claim succeeds
    == ((old self).is_open(id, @ledger.now)
      and matches.all(at => 0 <= at < (old @signups)[id].messages.size))

  // Nobody gets in without an unexpired code that went to the number that's being verified.
  claim if succeeds and result == :accepted {
    before = (old @signups)[id]
    before.wrong_guesses < before.max_wrong_guesses
      and not before.is_verified
      and any at in matches {
        message = before.messages[at]
        message.to == before.number and not message.is_canceled and @ledger.now < message.expires_at
      }
  }

  // Nor with digits that were also a canceled code.
  claim if succeeds and result == :accepted {
    every at in matches { not (old @signups)[id].messages[at].is_canceled }
  }

  // A live code is accepted, even if it also went in other messages, unless one of those was
  // canceled.
  claim if matches.any(at => (old self).accepts(id, at, @ledger.now)) {
    messages = (old @signups)[id].messages
    if matches.all(at => 0 <= at < messages.size and not messages[at].is_canceled) {
      succeeds and result == :accepted
    }
  }

  // Only an accepted entry verifies the signup, and no entry touches its codes or its number.
  claim if succeeds {
    @signups[id].is_verified == (result == :accepted)
      and @signups[id].messages == (old @signups)[id].messages
      and @signups[id].number == (old @signups)[id].number
  }

  claim if succeeds {
    @signups[id].wrong_guesses
      == (old @signups)[id].wrong_guesses + if result == :accepted { 0 } else { 1 }
  }

  // A route only gains if it carried the code, in a message that counts toward its rate. If that's
  // known to have failed, so must all the others have.
  claim before Ratings.complete(_, route, _) {
    messages = (old @signups)[id].messages
    any at in matches {
      messages[at].route == route
        and messages[at].is_rated
        and (messages[at].delivery != :failed
          or matches.all(other => messages[other].delivery == :failed))
    }
  }

  now = @advance(time)
  edit signup = @signups.get(id) else fail :unknown_signup
  check_open(signup, now)
  if not matches.all(at => 0 <= at < signup.messages.size) { fail :unknown_message }

  credited = signup.likeliest(matches, now)
  verdict = signup.enter(matches, now)
  if verdict == :accepted and credited is some(at) {
    message = signup.messages[at]
    if message.is_rated { @ratings.complete(message.route, message.sent_at) }
    range = phone.range_of(message.to, @policy.range_digits)
    @pacing.complete(range, message.sent_at, @policy, now)
  }

  verdict
}

pub data Status {
  state: State,
  number: Text,
  is_vouched: Bool,
  // What stands in the way of a text or a call. These are none if a request would be granted.
  text: Hold?,
  voice: Hold?,
  // The messages whose codes would be accepted now.
  live_messages: List<Int>,
  // A countdown is of no use to this signup if its grace begins after this.
  expires_at: Moment,
  guesses_left: Int,
  spent_cents: Int,
}

// Returns what a signup's screen should show. It changes nothing but the Guide's time, so that a
// clock that goes back can't undo what was shown.
export fn Guide.status(edit self, id: Str, time: Moment) -> Status fails Problem {
  // What its holds mean is proved in laws.stet.
  claim @only_touches(old self, id, time)
  claim identical(self, Guide { ..old self, ledger: @ledger })
  claim @ledger.owes_as(old @ledger)

  claim succeeds == @signups.has(id)
  claim if succeeds {
    result.state == @signups[id].state(@ledger.now)
      and result.number == @signups[id].number
      and result.is_vouched == @signups[id].is_vouched
      and result.expires_at == @signups[id].ends_at
      and result.guesses_left == @signups[id].max_wrong_guesses - @signups[id].wrong_guesses
      and result.spent_cents == @signups[id].spent_cents
  }

  claim if succeeds and result.state != :open {
    result.text == Hold { reason: :signup_closed } and result.voice == result.text
  }

  claim if succeeds {
    every message: Int {
      result.live_messages.has(message) == @accepts(id, message, @ledger.now)
    }
  }

  @ledger.advance(time)
  now = @ledger.now
  signup = @signups.get(id) else fail :unknown_signup

  Status {
    state: signup.state(now),
    number: signup.number,
    is_vouched: signup.is_vouched,
    text: @hold_on(signup, :text, now),
    voice: @hold_on(signup, :voice, now),
    live_messages: signup.live_messages(now),
    expires_at: signup.ends_at,
    guesses_left: signup.max_wrong_guesses - signup.wrong_guesses,
    spent_cents: signup.spent_cents,
  }
}

pub data ZoneSpending {
  zone: Zone,
  // What counts against it now, or the largest Int if that's less. If a restart changed the zones,
  // this may be more than the allowance.
  spent_cents: Int,
}

// Returns each zone, in the policy's order. Like `status`, it changes nothing but the Guide's time.
export fn Guide.zone_report(edit self, time: Moment) -> List<ZoneSpending> {
  claim @ledger.now == max(old @ledger.now, time)
  claim identical(self, Guide { ..old self, ledger: @ledger })
  claim @ledger.owes_as(old @ledger)

  claim result.size == @policy.zones.size
  claim every at, line in result {
    line.zone == @policy.zones[at]
      and line.spent_cents == min(@ledger.zone_owed(at, @ledger.now), Int.max_value())
  }

  @ledger.advance(time)
  List.filled_by(@policy.zones.size, at => ZoneSpending {
    zone: @policy.zones[at],
    spent_cents: Int(min(@ledger.zone_spent(at), Int.max_value())),
  })
}

fn check_open(signup: Signup, now: Moment) fails Problem {
  match signup.state(now) {
    :open => {}
    :verified => fail :signup_verified
    :locked => fail :signup_locked
    :expired => fail :signup_expired
  }
}
