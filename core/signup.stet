// One person's signup: the codes that were sent, what they cost, and the guesses that were made.

import bytes { Bytes }
import ./phone
import ./routes { Channel, Route }

pub type Delivery = unknown | failed | delivered

// A text or a call that carries a code. The service keeps the code itself.
pub data Message {
  to: phone.Number,
  route: Route,
  sent_at: Moment,
  expires_at: Moment,
  // Whether it counts toward its route's completion rate.
  is_rated: Bool,
  is_canceled: Bool = false,
  delivery: Delivery = :unknown,
}

pub type State = open | verified | locked | expired

pub type Verdict = wrong_code | expired_code | canceled_code | accepted

// A signup keeps the allowance and the limit on guesses that it began with.
pub type Signup {
  pub readonly number: phone.Number,
  pub readonly allowance_cents: Int,
  pub readonly max_wrong_guesses: Int,
  pub readonly ends_at: Moment,
  pub readonly messages: List<Message> = [],
  pub readonly spent_cents: Int = 0,
  pub readonly wrong_guesses: Int = 0,
  pub readonly is_verified: Bool = false,
  // Whether the service has vouched for it since it got its present number.
  pub readonly is_vouched: Bool = false,
}
  claim @spent_cents == @messages.sum(message => message.route.price_cents)
  claim 0 <= @spent_cents <= @allowance_cents
  claim 0 <= @wrong_guesses <= @max_wrong_guesses

  // Only a code that went to the present number can work, and the signup outlasts it.
  claim every message in @messages { message.is_canceled or message.to == @number }
  claim every message in @messages { message.expires_at <= @ends_at }

  claim every method { @continues(old self) }

pub Signup is Bytes

// Says that no guess was given back, no limit raised, no message dropped or rated anew, and no
// canceled code revived.
pub spec fn Signup.continues(self, before: Signup) -> Bool {
  @wrong_guesses >= before.wrong_guesses
    and @max_wrong_guesses == before.max_wrong_guesses
    and @allowance_cents == before.allowance_cents
    and @spent_cents >= before.spent_cents
    and @ends_at >= before.ends_at
    and (@is_verified or not before.is_verified)
    and @messages.size >= before.messages.size
    and every at, was in before.messages {
      message = @messages[at]
      message.to == was.to
        and message.route == was.route
        and message.expires_at == was.expires_at
        and message.is_rated == was.is_rated
        and (message.is_canceled or not was.is_canceled)
    }
}

pub fn Signup.new(
  number: phone.Number,
  allowance_cents: Int,
  max_wrong_guesses: Int,
  ends_at: Moment,
) -> Signup {
  require allowance_cents >= 0 and max_wrong_guesses >= 0

  Signup { number, allowance_cents, max_wrong_guesses, ends_at }
}

pub fn Signup.state(self, now: Moment) -> State {
  claim (result == :verified) == @is_verified
  claim (result == :locked) == (not @is_verified and @wrong_guesses == @max_wrong_guesses)
  claim if result == :open { now < @ends_at }
  claim if result == :expired { now >= @ends_at }

  if @is_verified { return :verified }
  if @wrong_guesses >= @max_wrong_guesses { return :locked }
  if now >= @ends_at { :expired } else { :open }
}

// A code may be accepted at the last moment, and the service then has to read the number.
const verified_kept_for = 1m

// Says whether it still has to be remembered.
pub fn Signup.is_kept(self, now: Moment) -> Bool {
  now < @ends_at or (@is_verified and now - @ends_at < verified_kept_for)
}

pub fn Signup.can_afford(self, route: Route) -> Bool {
  route.price_cents <= @allowance_cents - @spent_cents
}

// Returns how much of a reserve it has to leave for others.
pub fn Signup.withheld(self, reserve: Int) -> Int {
  if @is_vouched { 0 } else { reserve }
}

// Says whether entering the code of the message at this position would verify the signup.
pub fn Signup.accepts(self, at: Int, now: Moment) -> Bool {
  // The other claims use this function, so this one says what it means.
  claim result
    == (0 <= at < @messages.size
      and now < @messages[at].expires_at
      and not @messages[at].is_canceled
      and not @is_verified
      and @wrong_guesses < @max_wrong_guesses)

  message = @messages.get(at) else return false
  @state(now) == :open and not message.is_canceled and now < message.expires_at
}

pub fn Signup.live_messages(self, now: Moment) -> List<Int> {
  claim every at: Int { result.has(at) == @accepts(at, now) }

  var live = List<Int>()
  for at in 0..@messages.size {
    invariant every other: Int { live.has(other) == (other < at and @accepts(other, now)) }

    if @accepts(at, now) { live.push(at) }
  }

  live
}

// Returns the messages to the present number, including any from before it was changed and changed
// back.
pub fn Signup.attempts(self) -> List<Message> { @messages.filter(message => message.to == @number) }

// Says whether any of its attempts went by a channel.
pub fn Signup.has_tried(self, channel: Channel) -> Bool {
  @messages.any(message => message.to == @number and message.route.channel == channel)
}

// Says that a signup has had one more message, and is otherwise as it was.
pub spec fn Signup.has_sent(
  self,
  before: Signup,
  route: Route,
  now: Moment,
  expires_at: Moment,
) -> Bool {
  @continues(before)
    and (@number, @wrong_guesses) == (before.number, before.wrong_guesses)
    and (@is_verified, @is_vouched) == (before.is_verified, before.is_vouched)
    and @spent_cents == before.spent_cents + route.price_cents
    and @messages.last() is some(last)
    and @messages == before.messages + [last]
    and last == Message { to: @number, route, sent_at: now, expires_at, is_rated: last.is_rated }
}

// Records a message to the present number.
pub fn Signup.send(edit self, route: Route, now: Moment, expires_at: Moment, is_rated: Bool) {
  proved require route.price_cents > 0 and @can_afford(route)

  claim @messages
    == old @messages + [Message { to: @number, route, sent_at: now, expires_at, is_rated }]
  claim @wrong_guesses == old @wrong_guesses
  claim every at: Int, time: Moment {
    if (old self).accepts(at, time) { @accepts(at, time) }
  }

  @spent_cents += route.price_cents
  @ends_at = max(@ends_at, expires_at)
  @messages.push(Message { to: @number, route, sent_at: now, expires_at, is_rated })
}

// Receipts come late, twice and out of order, and some are wrong. So a delivery outweighs a
// failure, and neither affects the code.
pub fn Signup.note_receipt(edit self, at: Int, is_delivered: Bool) {
  require 0 <= at < @messages.size

  claim @wrong_guesses == old @wrong_guesses
  claim (@messages[at].delivery == :delivered)
    == (is_delivered or (old @messages)[at].delivery == :delivered)
  claim @messages[at].delivery != :unknown
  claim every other: Int, time: Moment { @accepts(other, time) == (old self).accepts(other, time) }

  if @messages[at].delivery == :delivered { return }
  @messages[at].delivery = if is_delivered { :delivered } else { :failed }
}

pub fn Signup.vouch(edit self) { @is_vouched = true }

// Returns the signup as it would be if it were vouched for.
pub fn Signup.vouched(self) -> Signup { Signup { ..self, is_vouched: true } }

pub fn Signup.change_number(edit self, number: phone.Number) {
  claim @number == number and @wrong_guesses == old @wrong_guesses
  claim if number == old @number { self == old self }
  claim if number != old @number {
    not @is_vouched and every message in @messages { message.is_canceled }
  }

  if number == @number { return }
  @messages = @messages.map(message => Message { ..message, is_canceled: true })
  @number = number
  @is_vouched = false
}

// Returns which of the messages that carried one code probably did the job. That's the last one,
// unless it has failed or expired and another hasn't.
pub fn Signup.likeliest(self, matches: [Int], now: Moment) -> Int? {
  require every at in matches { 0 <= at < @messages.size }

  matches.max_by(at => (@messages[at].delivery != :failed, @accepts(at, now), at))
}

// Judges an entry, given the positions of the messages whose code it equals.
pub fn Signup.enter(edit self, matches: [Int], now: Moment) -> Verdict {
  require @state(now) == :open
  require every at in matches { 0 <= at < @messages.size }

  spec has_live_match = matches.any(at => (old self).accepts(at, now))
  spec has_canceled_match = matches.any(at => (old @messages)[at].is_canceled)

  claim (result == :accepted) == (has_live_match and not has_canceled_match)
  claim @is_verified == (result == :accepted)
  claim @wrong_guesses == old @wrong_guesses + if result == :accepted { 0 } else { 1 }

  verdict = @judge(matches, now)
  if verdict == :accepted { @is_verified = true } else { @wrong_guesses += 1 }
  verdict
}

fn Signup.judge(self, matches: [Int], now: Moment) -> Verdict {
  require every at in matches { 0 <= at < @messages.size }

  // If the service sent the same digits to an old number too, whoever has that phone knows them.
  if matches.any(at => @messages[at].is_canceled) { return :canceled_code }
  if matches.any(at => @accepts(at, now)) { return :accepted }
  if matches.is_empty() { :wrong_code } else { :expired_code }
}
