// Decides how and when to send a signup code again.
//
// A service reports what happens to each signup, and sends only the messages that its Guide orders.
// The Guide never sees a code, and does no input or output. Each call is told the time.

pub module

import ./core/ledger { Ledger }
import ./core/phone
import ./core/policy as policies
import ./core/routes
import ./core/signup as signups { Signup }

pub type Policy = policies.Policy
pub type Route = routes.Route
pub type Channel = routes.Channel
pub type State = signups.State
pub type Verdict = signups.Verdict

pub data BadPolicy { reason: Text }

pub type Problem =
  | invalid_number
  | duplicate_signup
  | unknown_signup
  | unknown_message
  | signup_verified
  | signup_locked
  | signup_expired

pub type Guide {
  policy: Policy,
  signups: Map<Text, Signup> = Map(),
  ledger: Ledger,
  next_sweep: Moment,
}

// A sweep visits everything, so it's done now and then, and not in every call.
const sweep_interval = 1m

// Returns the usual settings. They have no routes.
export fn default_policy() -> Policy { Policy {} }

export fn Guide.new(policy: Policy, now: Moment) -> Guide fails BadPolicy {
  if policies.fault_in(policy) is some(reason) { fail BadPolicy { reason } }
  ledger = Ledger.new(policy.range_allowance_cents, policy.range_window, now)
  Guide { policy, ledger, next_sweep: now }
}

// Begins a signup, under an id that the service chooses. Nothing is sent until it's requested.
export fn Guide.start(edit self, id: Str, number: Str, time: Moment) fails Problem {
  now = @advance(time)
  destination = phone.parse(number) else fail :invalid_number
  if @signups.has(id) { fail :duplicate_signup }

  @signups[id] = Signup.new(
    destination,
    @policy.signup_allowance_cents,
    @policy.max_wrong_guesses,
    now + @policy.signup_lifetime,
  )
}

// Corrects a signup's number, which cancels every code so far. The same number changes nothing.
export fn Guide.change_number(edit self, id: Str, number: Str, time: Moment) fails Problem {
  now = @advance(time)
  destination = phone.parse(number) else fail :invalid_number
  edit signup = @signups.get(id) else fail :unknown_signup
  check_open(signup, now)
  signup.change_number(destination)
}

// Judges a code that was entered. `matches` lists the signup's messages whose code it equals, and
// so is empty for a wrong guess. Any verdict but `accepted` uses up a guess.
export fn Guide.enter(edit self, id: Str, matches: [Int], time: Moment) -> Verdict fails Problem {
  now = @advance(time)
  edit signup = @signups.get(id) else fail :unknown_signup
  check_open(signup, now)
  if not matches.all(at => 0 <= at < signup.messages.size) { fail :unknown_message }
  signup.enter(matches, now)
}

pub data Status {
  state: State,
  number: Text,
  // The messages whose codes would be accepted now.
  live_messages: List<Int>,
  guesses_left: Int,
  spent_cents: Int,
}

// Returns what a signup's screen should show.
export fn Guide.status(self, id: Str, time: Moment) -> Status fails Problem {
  now = max(time, @ledger.now)
  signup = @signups.get(id) else fail :unknown_signup

  Status {
    state: signup.state(now),
    number: signup.number,
    live_messages: signup.live_messages(now),
    guesses_left: signup.max_wrong_guesses - signup.wrong_guesses,
    spent_cents: signup.spent_cents(),
  }
}

fn check_open(signup: Signup, now: Moment) fails Problem {
  match signup.state(now) {
    :open => {}
    :verified => fail :signup_verified
    :locked => fail :signup_locked
    :expired => fail :signup_expired
  }
}

// Moves the clock on, and forgets what's over. Returns the time, which never goes back.
fn Guide.advance(edit self, time: Moment) -> Moment {
  @ledger.advance(time)
  now = @ledger.now
  if now >= @next_sweep {
    @signups.retain((_, signup) => now < signup.ends_at)
    @ledger.sweep()
    @next_sweep = now + sweep_interval
  }

  now
}
