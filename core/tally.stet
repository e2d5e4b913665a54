// Counts recent messages, and how many of them had their code entered.

import bytes { Bytes }

pub data Counts { sent: Size = 0, completed: Size = 0 }

// Both lists hold the times when messages were sent, in order. So a completion leaves the window
// along with its message.
pub type Tally { sent: List<Moment> = [], completed: List<Moment> = [] }
pub Tally is Bytes

pub fn Tally.new() -> Tally { Tally {} }

// Messages have to be added in order of time.
pub fn Tally.add(edit self, now: Moment) { @sent.push(now) }

pub fn Tally.complete(edit self, sent_at: Moment) {
  @completed.insert(count_until(@completed, sent_at), sent_at)
}

// Counts the messages that were sent after `since`. A code can be entered after its message has
// been forgotten, so a completion only counts if its message does.
pub fn Tally.counts(self, since: Moment) -> Counts {
  skipped = count_until(@sent, since)
  first = @sent.get(skipped) else return Counts {}
  Counts {
    sent: @sent.size - skipped,
    completed: @completed.size - @completed.partition_point(time => time < first),
  }
}

pub fn Tally.forget_until(edit self, time: Moment) {
  @sent.remove_range(0, count_until(@sent, time))
  @completed.remove_range(0, count_until(@completed, time))
}

pub fn Tally.is_empty(self) -> Bool { @sent.is_empty() }

fn count_until(times: [Moment], limit: Moment) -> Int {
  claim 0 <= result <= times.size

  times.partition_point(time => time <= limit)
}
