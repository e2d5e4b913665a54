// When each number was sent its recent messages, over all signups and channels.

import bytes { Bytes }

type Inbox { times: List<Moment> = [] }
  claim @times.is_sorted()

pub Inbox is Bytes

pub type Inboxes {
  numbers: Map<Text, Inbox> = Map(),
  // Each message's number and time, oldest first. A day has far more numbers than there are open
  // signups, so a sweep follows this, and visits only what it forgets.
  queue: Deque<(Text, Moment)> = Deque(),
}

pub Inboxes is Bytes

pub fn Inboxes.new() -> Inboxes { Inboxes {} }

// Counts a number's messages that are less than `span` old at some time.
pub spec fn Inboxes.recent(self, number: Text, span: Duration, time: Moment) -> Int {
  inbox = @numbers.get(number) else return 0
  inbox.recent(span, time)
}

spec fn Inbox.recent(self, span: Duration, time: Moment) -> Int {
  @times.count(sent_at => time < sent_at + span)
}

// Returns the time from which a number has fewer than `limit` recent messages, or none if it
// doesn't have that many of any age.
pub fn Inboxes.room_at(self, number: Str, limit: Int, span: Duration) -> Moment? {
  proved require limit >= 1

  claim every time: Moment {
    (time >= (result else time)) == (@recent(number, span, time) < limit)
  }

  inbox = try @numbers.get(number)
  at = inbox.times.size - limit
  if at < 0 { return none }
  room_at = inbox.times[at] + span

  // While this message counts, so do all the later ones. Once it doesn't, nor do the earlier ones.
  prove every time: Moment {
    if time < room_at {
      inbox.times[at..].count(sent_at => time < sent_at + span) == limit
    } else {
      inbox.times[..at + 1].count(sent_at => time < sent_at + span) == 0
    }
  }

  room_at
}

pub fn Inboxes.add(edit self, number: Str, now: Moment) {
  claim every other: Text, span: Duration, time: Moment {
    @recent(other, span, time)
      == (old self).recent(other, span, time)
        + if other == number and time < now + span { 1 } else { 0 }
  }

  edit inbox = @numbers.get_or_insert(number, Inbox {})
  inbox.times.insert(inbox.times.partition_point(sent_at => sent_at <= now), now)
  @queue.push_back((number, now))
}

// Forgets the messages that are at least `age` old.
pub fn Inboxes.sweep(edit self, age: Duration, now: Moment) {
  claim every number: Text, span: Duration, time: Moment {
    if span <= age and time >= now {
      @recent(number, span, time) == (old self).recent(number, span, time)
    }
  }

  while @queue.first() is some((number, oldest)) and now >= oldest + age {
    // What's been forgotten so far no longer counted.
    invariant every other: Text, span: Duration, time: Moment {
      if span <= age and time >= now {
        @recent(other, span, time) == (old self).recent(other, span, time)
      }
    }

    if edit @numbers.get(number) is some(inbox) {
      inbox.sweep(age, now)
      if inbox.times.is_empty() { _ = @numbers.swap_remove(number) }
    }

    _ = @queue.pop_front()
  }
}

fn Inbox.sweep(edit self, age: Duration, now: Moment) {
  claim every span: Duration, time: Moment {
    if span <= age and time >= now { @recent(span, time) == (old self).recent(span, time) }
  }

  @times.remove_range(0, @times.partition_point(sent_at => now >= sent_at + age))
}
