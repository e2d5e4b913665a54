// One range's or one zone's charges.

part of ledger

// A range's or a zone's charges, oldest first. Until a sweep, some may have left the window.
type Account {
  charges: List<Charge> = [],
  // All that it has ever been charged, and what that was before each charge. So the sum from any
  // charge on takes one subtraction, and a binary search can find a sum.
  total: i128 = 0,
  earlier_totals: List<i128> = [],
}
  claim in_order(@charges)
  claim @total >= 0 and @earlier_totals.size == @charges.size
  claim every at, earlier in @earlier_totals {
    earlier >= 0 and @total - earlier == @charges[at..].sum(charge => charge.cents)
  }

spec fn in_order(charges: [Charge]) -> Bool {
  every i in 0..charges.size {
    every j in i..charges.size { charges[i].at <= charges[j].at }
  }
}

fn Account.of(charges: [Charge]) -> Account {
  proved require in_order(charges)

  claim result.charges == charges

  var account = Account {}
  for charge in charges { account.add(charge) }

  account
}

fn Account.of_unsorted(charges: [Charge]) -> Account {
  claim every charge in result.charges { charges.has(charge) }
  claim every window: Duration, time: Moment {
    unexpired(result.charges, window, time) == unexpired(charges, window, time)
  }

  Account.of(charges.sorted_by(charge => charge.at))
}

fn Account.add(edit self, charge: Charge) {
  proved require every earlier in @charges { earlier.at <= charge.at }

  claim @charges == old @charges + [charge]

  @earlier_totals.push(@total)
  @total += charge.cents
  @charges.push(charge)
}

// Returns the first time, from now on, at which no more than `limit` cents still count.
fn Account.falls_to(self, limit: Int, window: Duration, now: Moment) -> Moment {
  require limit >= 0

  claim every later: Moment {
    if later >= now {
      (result <= later) == (unexpired(@charges, window, later) <= limit)
    }
  }

  // This many of the oldest charges have to leave the window.
  count = @earlier_totals.partition_point(earlier => @total - earlier > limit)
  if count == 0 { return now }
  max(now, @charges[count - 1].at + window)
}

fn Account.count_expired(self, window: Duration, now: Moment) -> Int {
  @charges.partition_point(charge => now >= charge.at + window)
}

fn Account.sweep(edit self, window: Duration, now: Moment) {
  claim every time: Moment {
    if time >= now {
      unexpired(@charges, window, time) == unexpired(old @charges, window, time)
    }
  }

  expired = @count_expired(window, now)
  @charges.remove_range(0, expired)
  @earlier_totals.remove_range(0, expired)
}
