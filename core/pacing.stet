// Spaces out the messages to ranges that consume them without completing signups.

import bytes { Bytes }
import ./policy { Policy }
import ./tally { Counts, Tally }

// The gap is set when a message is sent, and can then only shrink. If it were worked out afresh,
// an old completion leaving the window would stretch a countdown that someone is watching.
type Pace { tally: Tally, last_sent: Moment, gap: Duration = 0s }
pub Pace is Bytes

pub type Pacing { ranges: Map<Text, Pace> = Map() }
pub Pacing is Bytes

pub fn Pacing.new() -> Pacing { Pacing {} }

pub spec fn Pacing.allows(self, range: Text, time: Moment) -> Bool {
  pace = @ranges.get(range) else return true
  time >= pace.last_sent + pace.gap
}

// Returns when a range may have its next message, or none if it has had none lately.
pub fn Pacing.next_at(self, range: Str) -> Moment? {
  pace = try @ranges.get(range)
  pace.last_sent + pace.gap
}

pub fn Pacing.is_slowed(self, range: Str, policy: Policy, now: Moment) -> Bool {
  proved require policy.is_sound()

  pace = @ranges.get(range) else return false
  pace.due_gap(policy, now) > 0s
}

pub fn Pacing.add(edit self, range: Str, policy: Policy, now: Moment) {
  proved require policy.is_sound()

  edit pace = @ranges.get_or_insert(range, Pace { tally: Tally.new(), last_sent: now })
  pace.tally.add(now)
  pace.last_sent = now
  pace.gap = pace.due_gap(policy, now)
}

pub fn Pacing.complete(edit self, range: Str, sent_at: Moment, policy: Policy, now: Moment) {
  proved require policy.is_sound()

  edit pace = @ranges.get(range) else return
  pace.tally.complete(sent_at)
  pace.gap = min(pace.gap, pace.due_gap(policy, now))
}

pub fn Pacing.sweep(edit self, policy: Policy, now: Moment) {
  claim every range: Text, time: Moment {
    if time >= now { @allows(range, time) == (old self).allows(range, time) }
  }

  for _, edit pace in @ranges { pace.tally.forget_until(now - policy.range_window) }
  @ranges.retain((_, pace) => not pace.tally.is_empty() or now < pace.last_sent + pace.gap)
}

fn Pace.due_gap(self, policy: Policy, now: Moment) -> Duration {
  proved require policy.is_sound()

  gap_after(@tally.counts(now - policy.range_window), policy)
}

// The gap is one step once a range has used the messages that it has earned, and grows from there.
fn gap_after(counts: Counts, policy: Policy) -> Duration {
  proved require policy.is_sound()

  earned = i128(counts.completed) * policy.messages_per_completion + policy.unslowed_messages
  if counts.sent < earned { return 0s }

  steps = Int(counts.sent - earned + 1)
  min(policy.slowdown_step * steps, policy.longest_slowdown)
}
