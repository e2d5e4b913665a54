// What has been spent on each number range and each zone, over a rolling window of time.

part account, windows

import ./zones as zoning { Zone }

pub data Charge { at: Moment, cents: Int } where cents > 0

// A charge as the proofs remember it, long after the ledger has dropped it.
pub data Entry { range: Text, charge: Charge }

// Says that charges are as a ledger would have kept them by some time.
pub spec fn could_be_kept(charges: [Charge], now: Moment) -> Bool {
  in_order(charges) and every charge in charges { charge.at <= now }
}

pub fn is_well_kept(charges: [Charge], now: Moment) -> Bool {
  claim result == could_be_kept(charges, now)

  var latest = now
  for charge in reverse charges {
    if charge.at > latest { return false }
    latest = charge.at
  }

  true
}

pub type Ledger {
  pub readonly allowance_cents: Int,
  pub readonly zones: List<Zone>,
  pub readonly window: Duration,
  // The ledger's clock, which never goes back.
  pub readonly now: Moment,
  accounts: Map<Text, Account> = Map(),
  // Each zone's account repeats the charges of its ranges.
  zone_accounts: List<Account>,
  pub readonly history: ProofOnly<List<Entry>> = proof_only([]),
  // The charges that it took over at a restart, which aren't in its history.
  pub readonly inherited: ProofOnly<Map<Text, List<Charge>>> = proof_only(Map()),
}
  claim every _, account in @accounts {
    every charge in account.charges { charge.at <= @now }
  }

  claim @zone_accounts.size == @zones.size
  claim every account in @zone_accounts {
    every charge in account.charges { charge.at <= @now }
  }

  claim ranges_are_within(@history, @inherited, @window, @allowance_cents)
  claim zones_are_within(@history, @inherited, @window, @zones)
  claim every method { identical(@inherited, old @inherited) }

  // The accounts have every charge that still counts.
  claim every range: Text, time: Moment {
    if time >= @now {
      unexpired_in(@history, range, @window, time) + owed_in(@inherited, range, @window, time)
        <= counted(@accounts, range, @window, time)
    }
  }

  // A zone's account has just the charges of its ranges that still count.
  claim every zone, account in @zone_accounts {
    every time: Moment {
      if time >= @now {
        unexpired(account.charges, @window, time)
          == unexpired_in_zone(@history, @zones, zone, @window, time)
            + owed_in_zone(@inherited, @zones, zone, @window, time)
      }
    }
  }

  // So do the ranges' accounts, however a restart may group them.
  claim every zones: List<Zone>, zone: Int, time: Moment {
    if time >= @now {
      counted_in_zone(@accounts, zones, zone, @window, time)
        == unexpired_in_zone(@history, zones, zone, @window, time)
          + owed_in_zone(@inherited, zones, zone, @window, time)
    }
  }

pub fn Ledger.new(allowance_cents: Int, zones: [Zone], window: Duration, now: Moment) -> Ledger {
  require allowance_cents >= 0

  Ledger { allowance_cents, zones, window, now, zone_accounts: zones.map(_ => Account {}) }
}

// What still counts against a range at some time, from now on.
pub spec fn Ledger.owed(self, range: Text, time: Moment) -> Int {
  counted(@accounts, range, @window, time)
}

pub spec fn Ledger.has_room(self, range: Text, cents: Int) -> Bool {
  counted(@accounts, range, @window, @now) + cents <= @allowance_cents
}

// Returns the first time, from now on, at which a price wouldn't take a range past a limit.
pub fn Ledger.affordable_at(self, range: Str, cents: Int, limit: Int) -> Moment {
  require 0 < cents <= limit <= @allowance_cents

  claim if result <= @now { @has_room(range, cents) }
  claim every time: Moment {
    if time >= @now { (result <= time) == (@owed(range, time) + cents <= limit) }
  }

  account = @accounts.get(range) else return @now
  account.falls_to(limit - cents, @window, @now)
}

// What still counts against a zone at some time, from now on. A zone is named by its position.
pub spec fn Ledger.zone_owed(self, zone: Int, time: Moment) -> Int {
  account = @zone_accounts.get(zone) else return 0
  unexpired(account.charges, @window, time)
}

// Says that every range and every zone owes the same in two ledgers.
pub spec fn Ledger.owes_as(self, other: Ledger) -> Bool {
  (every range: Text, time: Moment { @owed(range, time) == other.owed(range, time) })
    and every zone: Int, time: Moment { @zone_owed(zone, time) == other.zone_owed(zone, time) }
}

// Says that a range's zone, if it has one, can afford a price.
pub spec fn Ledger.zone_has_room(self, range: Text, cents: Int) -> Bool {
  zone = zoning.find(@zones, range) else return true
  @zone_owed(zone, @now) + cents <= @zones[zone].allowance_cents
}

// Returns what counts against a zone now. One that a restart added may have more than an Int holds.
pub fn Ledger.zone_spent(self, zone: Int) -> i128 {
  require 0 <= zone < @zones.size

  claim result == @zone_owed(zone, @now) and result >= 0

  account = @zone_accounts[zone]
  earlier = account.earlier_totals.get(account.count_expired(@window, @now)) else return 0
  account.total - earlier
}

// Returns the first time, from now on, at which a price wouldn't take a zone past a limit.
pub fn Ledger.zone_affordable_at(self, zone: Int, cents: Int, limit: Int) -> Moment {
  require 0 <= zone < @zones.size and 0 < cents <= limit <= @zones[zone].allowance_cents

  claim every time: Moment {
    if time >= @now {
      (result <= time) == (@zone_owed(zone, time) + cents <= limit)
    }
  }

  @zone_accounts[zone].falls_to(limit - cents, @window, @now)
}

pub fn Ledger.charge(edit self, range: Str, cents: Int) {
  require cents > 0
  proved require @has_room(range, cents) and @zone_has_room(range, cents)

  claim @history == old @history + [Entry { range, charge: Charge { at: @now, cents } }]
  claim every later: Moment {
    if later >= @now { @owed(range, later) <= (old self).owed(range, @now) + cents }
  }

  claim if zoning.find(@zones, range) is some(zone) {
    every later: Moment {
      if later >= @now {
        @zone_owed(zone, later) <= (old self).zone_owed(zone, @now) + cents
      }
    }
  }

  charge = Charge { at: @now, cents }
  spec entry = Entry { range, charge }
  proof ranges_stay_within(@history, @inherited, entry, @window, @allowance_cents)
  proof zones_stay_within(@history, @inherited, entry, @window, @zones)

  add_to_range(edit @accounts, range, charge)
  add_to_zone(edit @zone_accounts, @zones, range, charge)
  @history = proof_only(@history + [entry])
}

fn add_to_range(edit accounts: Map<Text, Account>, range: Str, charge: Charge) {
  proved require every _, account in accounts {
    every earlier in account.charges { earlier.at <= charge.at }
  }

  claim every _, account in accounts {
    every each in account.charges { each.at <= charge.at }
  }

  claim every other: Text, window: Duration, time: Moment {
    counted(accounts, other, window, time)
      == counted(old accounts, other, window, time)
        + if other == range { weight(charge, window, time) } else { 0 }
  }

  claim every zones: List<Zone>, zone: Int, window: Duration, time: Moment {
    counted_in_zone(accounts, zones, zone, window, time)
      == counted_in_zone(old accounts, zones, zone, window, time)
        + if zoning.is_in(zones, zone, range) { weight(charge, window, time) } else { 0 }
  }

  accounts.get_or_insert(range, Account {}).add(charge)
}

fn add_to_zone(edit accounts: List<Account>, zones: [Zone], range: Str, charge: Charge) {
  proved require accounts.size == zones.size
  proved require every account in accounts {
    every earlier in account.charges { earlier.at <= charge.at }
  }

  claim accounts.size == zones.size
  claim every account in accounts {
    every each in account.charges { each.at <= charge.at }
  }

  claim every zone, account in accounts {
    every window: Duration, time: Moment {
      unexpired(account.charges, window, time)
        == unexpired((old accounts)[zone].charges, window, time)
          + if zoning.is_in(zones, zone, range) { weight(charge, window, time) } else { 0 }
    }
  }

  if zoning.find(zones, range) is some(zone) { accounts[zone].add(charge) }
}

pub fn Ledger.advance(edit self, now: Moment) { @now = max(@now, now) }

// Frees the memory of the charges that no longer count.
pub fn Ledger.sweep(edit self) {
  claim every range: Text, time: Moment {
    if time >= @now { @owed(range, time) == (old self).owed(range, time) }
  }

  claim every zone: Int, time: Moment {
    if time >= @now { @zone_owed(zone, time) == (old self).zone_owed(zone, time) }
  }

  for edit account in @zone_accounts { account.sweep(@window, @now) }
  for _, edit account in @accounts { account.sweep(@window, @now) }
  @accounts.retain((_, account) => not account.charges.is_empty())
}

pub fn Ledger.charges(self) -> Map<Text, List<Charge>> {
  claim every _, own in result { could_be_kept(own, @now) }
  claim every range: Text, time: Moment {
    owed_in(result, range, @window, time) == @owed(range, time)
  }

  claim every zones: List<Zone>, zone: Int, time: Moment {
    if time >= @now {
      owed_in_zone(result, zones, zone, @window, time)
        == unexpired_in_zone(@history, zones, zone, @window, time)
          + owed_in_zone(@inherited, zones, zone, @window, time)
    }
  }

  charges_in(@accounts)
}

fn charges_in(accounts: Map<Text, Account>) -> Map<Text, List<Charge>> {
  claim every range: Text { result.get(range) == accounts.get(range)?.charges }
  claim every zones: List<Zone>, zone: Int, window: Duration, time: Moment {
    owed_in_zone(result, zones, zone, window, time)
      == counted_in_zone(accounts, zones, zone, window, time)
  }

  var charges = Map<Text, List<Charge>>()
  for at in 0..accounts.size {
    invariant charges.size == at
    invariant every done in 0..at {
      charges.entry_list()[done].key == accounts.entry_list()[done].key
        and charges.entry_list()[done].value == accounts.entry_list()[done].value.charges
    }

    charges[accounts.key_at(at)] = accounts.value_at(at).charges
  }

  charges
}

// Makes a ledger that counts an earlier one's charges. They may exceed an allowance that has been
// lowered since, and the range then gets nothing until enough of them have left the window. So
// it is with a zone, which takes the charges of the ranges that are in it now.
pub fn Ledger.resume(
  allowance_cents: Int,
  zones: [Zone],
  window: Duration,
  now: Moment,
  charges: Map<Text, List<Charge>>,
) -> Ledger {
  require allowance_cents >= 0
  proved require every _, own in charges { could_be_kept(own, now) }

  claim result.allowance_cents == allowance_cents and result.window == window and result.now == now
  claim result.zones == zones and identical(result.inherited, charges)
  claim every range: Text, time: Moment {
    result.owed(range, time) == owed_in(charges, range, window, time)
  }

  Ledger {
    allowance_cents,
    zones,
    window,
    now,
    accounts: accounts_of(charges),
    zone_accounts: zone_accounts_of(charges, zones, now),
    inherited: proof_only(charges),
  }
}

fn accounts_of(charges: Map<Text, List<Charge>>) -> Map<Text, Account> {
  proved require every _, own in charges { in_order(own) }

  claim every range: Text { result.get(range)?.charges == charges.get(range) }
  claim every zones: List<Zone>, zone: Int, window: Duration, time: Moment {
    counted_in_zone(result, zones, zone, window, time)
      == owed_in_zone(charges, zones, zone, window, time)
  }

  var accounts = Map<Text, Account>()
  for at in 0..charges.size {
    invariant accounts.size == at
    invariant every done in 0..at {
      accounts.entry_list()[done].key == charges.entry_list()[done].key
        and accounts.entry_list()[done].value.charges == charges.entry_list()[done].value
    }

    accounts[charges.key_at(at)] = Account.of(charges.value_at(at))
  }

  accounts
}

// Makes each zone's account from the charges of its ranges. Only the proof uses `_now`: it has to
// show that no charge is later than the new ledger's clock, as Ledger claims.
fn zone_accounts_of(
  charges: Map<Text, List<Charge>>,
  zones: [Zone],
  _now: Moment,
) -> List<Account> {
  proved require every _, own in charges { could_be_kept(own, _now) }

  claim result.size == zones.size
  claim every account in result {
    every charge in account.charges { charge.at <= _now }
  }

  claim every zone, account in result {
    every window: Duration, time: Moment {
      unexpired(account.charges, window, time) == owed_in_zone(charges, zones, zone, window, time)
    }
  }

  var gathered = zones.map(_ => List<Charge>())
  for at in 0..charges.size {
    invariant every so_far in gathered {
      every charge in so_far { charge.at <= _now }
    }

    invariant every zone, so_far in gathered {
      every window: Duration, time: Moment {
        unexpired(so_far, window, time)
          == sum_in_zone(charges.entry_list()[..at], zones, zone, window, time)
      }
    }

    if zoning.find(zones, charges.key_at(at)) is some(zone) {
      gathered[zone].extend(charges.value_at(at))
    }
  }

  gathered.map(own => Account.of_unsorted(own))
}
