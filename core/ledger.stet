// What has been spent on each number range and each zone, over a rolling window of time.

import ./zones as zoning { Zone }

pub data Charge { at: Moment, cents: Int } where cents > 0

// A charge as the proofs remember it, long after the ledger has dropped it.
pub data Entry { range: Text, charge: Charge }

// A range's or a zone's charges, oldest first. Until a sweep, some may have left the window.
type Account {
  charges: List<Charge> = [],
  // All that it has ever been charged, and what that was before each charge. So the sum from any
  // charge on takes one subtraction, and a binary search can find a sum.
  total: i128 = 0,
  earlier_totals: List<i128> = [],
}
  claim in_order(@charges)
  claim @total >= 0 and @earlier_totals.size == @charges.size
  claim every at, earlier in @earlier_totals {
    earlier >= 0 and @total - earlier == @charges[at..].sum(charge => charge.cents)
  }

fn Account.of(charges: [Charge]) -> Account {
  proved require in_order(charges)

  claim result.charges == charges

  var account = Account {}
  for at, charge in charges {
    invariant account.charges == charges[..at]

    account.add(charge)
  }

  account
}

spec fn in_order(charges: [Charge]) -> Bool {
  every i in 0..charges.size {
    every j in i..charges.size { charges[i].at <= charges[j].at }
  }
}

// Says that charges are as a ledger would have kept them by some time.
pub spec fn could_be_kept(charges: [Charge], now: Moment) -> Bool {
  in_order(charges) and every charge in charges { charge.at <= now }
}

pub fn is_well_kept(charges: [Charge], now: Moment) -> Bool {
  claim result == could_be_kept(charges, now)

  var latest = now
  for charge in reverse charges {
    if charge.at > latest { return false }
    latest = charge.at
  }

  true
}

pub type Ledger {
  pub readonly allowance_cents: Int,
  pub readonly zones: List<Zone>,
  pub readonly window: Duration,
  // The ledger's clock, which never goes back.
  pub readonly now: Moment,
  accounts: Map<Text, Account> = Map(),
  // Each zone's account repeats the charges of its ranges.
  zone_accounts: List<Account>,
  pub readonly history: ProofOnly<List<Entry>> = proof_only([]),
  // The charges that it took over at a restart, which aren't in its history.
  pub readonly inherited: ProofOnly<Map<Text, List<Charge>>> = proof_only(Map()),
}
  claim every _, account in @accounts {
    every charge in account.charges { charge.at <= @now }
  }

  claim @zone_accounts.size == @zones.size
  claim every account in @zone_accounts {
    every charge in account.charges { charge.at <= @now }
  }

  // No window, wherever it's placed, holds more than the allowance.
  claim every range: Text, end: Moment {
    spent_in_window(@history, range, @window, end) <= @allowance_cents
  }

  // Nor does one that spans a restart. Only an allowance that was lowered can be exceeded, by what
  // was inherited, and nothing is added to such a window.
  claim every range: Text, end: Moment {
    spent = spent_in_window(@history, range, @window, end)
    spent == 0 or spent + owed_in(@inherited, range, @window, end) <= @allowance_cents
  }

  claim every method { identical(@inherited, old @inherited) }

  // The accounts have every charge that still counts.
  claim every range: Text, time: Moment {
    if time >= @now {
      unexpired_in(@history, range, @window, time) + owed_in(@inherited, range, @window, time)
        <= counted(@accounts, range, @window, time)
    }
  }

pub spec fn spent_in_window(history: [Entry], range: Text, window: Duration, end: Moment) -> Int {
  history.sum(entry => if entry.range == range and entry.charge.at <= end {
    weight(entry.charge, window, end)
  } else {
    0
  })
}

pub spec fn unexpired_in(history: [Entry], range: Text, window: Duration, time: Moment) -> Int {
  history.sum(entry => if entry.range == range { weight(entry.charge, window, time) } else { 0 })
}

spec fn counted(accounts: Map<Text, Account>, range: Text, window: Duration, time: Moment) -> Int {
  account = accounts.get(range) else return 0
  unexpired(account.charges, window, time)
}

spec fn unexpired(charges: [Charge], window: Duration, time: Moment) -> Int {
  charges.sum(charge => weight(charge, window, time))
}

// What a charge counts for at some time: all of it until the window has passed, and then nothing.
spec fn weight(charge: Charge, window: Duration, time: Moment) -> Int {
  if time < charge.at + window { charge.cents } else { 0 }
}

pub fn Ledger.new(allowance_cents: Int, zones: [Zone], window: Duration, now: Moment) -> Ledger {
  require allowance_cents >= 0

  Ledger { allowance_cents, zones, window, now, zone_accounts: zones.map(_ => Account {}) }
}

// What still counts against a range at some time, from now on.
pub spec fn Ledger.owed(self, range: Text, time: Moment) -> Int {
  counted(@accounts, range, @window, time)
}

// The same, for charges that were saved.
pub spec fn owed_in(
  charges: Map<Text, List<Charge>>,
  range: Text,
  window: Duration,
  time: Moment,
) -> Int {
  own = charges.get(range) else return 0
  unexpired(own, window, time)
}

pub spec fn Ledger.has_room(self, range: Text, cents: Int) -> Bool {
  counted(@accounts, range, @window, @now) + cents <= @allowance_cents
}

// Returns the first time, from now on, at which a range can afford a price.
pub fn Ledger.affordable_at(self, range: Str, cents: Int) -> Moment {
  require 0 < cents <= @allowance_cents

  claim if result <= @now { @has_room(range, cents) }
  claim every time: Moment {
    if time >= @now {
      (result <= time) == (@owed(range, time) + cents <= @allowance_cents)
    }
  }

  account = @accounts.get(range) else return @now
  account.falls_to(@allowance_cents - cents, @window, @now)
}

// What still counts against a zone at some time, from now on. A zone is named by its position.
pub spec fn Ledger.zone_owed(self, zone: Int, time: Moment) -> Int {
  account = @zone_accounts.get(zone) else return 0
  unexpired(account.charges, @window, time)
}

// Says that every range and every zone owes the same in two ledgers.
pub spec fn Ledger.owes_as(self, other: Ledger) -> Bool {
  (every range: Text, time: Moment { @owed(range, time) == other.owed(range, time) })
    and every zone: Int, time: Moment { @zone_owed(zone, time) == other.zone_owed(zone, time) }
}

// Says that a range's zone, if it has one, can afford a price.
pub spec fn Ledger.zone_has_room(self, range: Text, cents: Int) -> Bool {
  zone = zoning.find(@zones, range) else return true
  @zone_owed(zone, @now) + cents <= @zones[zone].allowance_cents
}

// Returns what counts against a zone now. One that a restart added may have more than an Int holds.
pub fn Ledger.zone_spent(self, zone: Int) -> i128 {
  require 0 <= zone < @zones.size

  claim result == @zone_owed(zone, @now) and result >= 0

  account = @zone_accounts[zone]
  earlier = account.earlier_totals.get(account.count_expired(@window, @now)) else return 0
  account.total - earlier
}

// Returns the first time, from now on, at which a zone can afford a price.
pub fn Ledger.zone_affordable_at(self, zone: Int, cents: Int) -> Moment {
  require 0 <= zone < @zones.size and 0 < cents <= @zones[zone].allowance_cents

  claim every time: Moment {
    if time >= @now {
      (result <= time) == (@zone_owed(zone, time) + cents <= @zones[zone].allowance_cents)
    }
  }

  @zone_accounts[zone].falls_to(@zones[zone].allowance_cents - cents, @window, @now)
}

// Returns the first time, from now on, at which no more than `limit` cents still count.
fn Account.falls_to(self, limit: Int, window: Duration, now: Moment) -> Moment {
  require limit >= 0

  claim every later: Moment {
    if later >= now {
      (result <= later) == (unexpired(@charges, window, later) <= limit)
    }
  }

  // This many of the oldest charges have to leave the window.
  count = @earlier_totals.partition_point(earlier => @total - earlier > limit)
  if count == 0 { return now }
  max(now, @charges[count - 1].at + window)
}

pub fn Ledger.charge(edit self, range: Str, cents: Int) {
  require cents > 0
  proved require @has_room(range, cents) and @zone_has_room(range, cents)

  claim @history == old @history + [Entry { range, charge: Charge { at: @now, cents } }]

  charge = Charge { at: @now, cents }
  @accounts.get_or_insert(range, Account {}).add(charge)
  if zoning.find(@zones, range) is some(zone) { @zone_accounts[zone].add(charge) }
  @history = proof_only(@history + [Entry { range, charge }])
}

fn Account.add(edit self, charge: Charge) {
  proved require every earlier in @charges { earlier.at <= charge.at }

  claim @charges == old @charges + [charge]

  @earlier_totals.push(@total)
  @total += charge.cents
  @charges.push(charge)
}

pub fn Ledger.advance(edit self, now: Moment) { @now = max(@now, now) }

// Frees the memory of the charges that no longer count.
pub fn Ledger.sweep(edit self) {
  claim every range: Text, time: Moment {
    if time >= @now { @owed(range, time) == (old self).owed(range, time) }
  }

  claim every zone: Int, time: Moment {
    if time >= @now { @zone_owed(zone, time) == (old self).zone_owed(zone, time) }
  }

  for edit account in @zone_accounts { account.sweep(@window, @now) }
  for _, edit account in @accounts { account.sweep(@window, @now) }
  @accounts.retain((_, account) => not account.charges.is_empty())
}

fn Account.sweep(edit self, window: Duration, now: Moment) {
  claim every time: Moment {
    if time >= now {
      unexpired(@charges, window, time) == unexpired(old @charges, window, time)
    }
  }

  expired = @count_expired(window, now)
  @charges.remove_range(0, expired)
  @earlier_totals.remove_range(0, expired)
}

fn Account.count_expired(self, window: Duration, now: Moment) -> Int {
  @charges.partition_point(charge => now >= charge.at + window)
}

pub fn Ledger.charges(self) -> Map<Text, List<Charge>> {
  claim every _, own in result { could_be_kept(own, @now) }
  claim every range: Text, time: Moment {
    owed_in(result, range, @window, time) == @owed(range, time)
  }

  Map.of_pairs(@accounts.map((range, account) => (copy range, copy account.charges)))
}

// Makes a ledger that counts an earlier one's charges. They may exceed an allowance that has been
// lowered since, and the range then gets nothing until enough of them have left the window. So
// it is with a zone, which takes the charges of the ranges that are in it now.
pub fn Ledger.resume(
  allowance_cents: Int,
  zones: [Zone],
  window: Duration,
  now: Moment,
  charges: Map<Text, List<Charge>>,
) -> Ledger {
  require allowance_cents >= 0
  proved require every _, own in charges { could_be_kept(own, now) }

  claim result.allowance_cents == allowance_cents and result.window == window and result.now == now
  claim result.zones == zones and identical(result.inherited, charges)
  claim every range: Text, time: Moment {
    result.owed(range, time) == owed_in(charges, range, window, time)
  }

  var accounts = Map<Text, Account>()
  for range, earlier in charges { accounts[range] = Account.of(earlier) }

  zone_accounts = by_zone(charges, zones).map(own => Account.of(own.sorted_by(charge => charge.at)))
  Ledger {
    allowance_cents,
    zones,
    window,
    now,
    accounts,
    zone_accounts,
    inherited: proof_only(charges),
  }
}

// Gathers each zone's charges from those of its ranges.
fn by_zone(charges: Map<Text, List<Charge>>, zones: [Zone]) -> List<List<Charge>> {
  var gathered = zones.map(_ => List<Charge>())
  for range, own in charges {
    if zoning.find(zones, range) is some(zone) { gathered[zone].extend(own) }
  }

  gathered
}
