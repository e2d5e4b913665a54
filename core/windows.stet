// The sums over a window of time that the ledger's claims are about. None of this runs.

part of ledger

// What a charge counts for at some time: all of it until the window has passed, and then nothing.
spec fn weight(charge: Charge, window: Duration, time: Moment) -> Int {
  if time < charge.at + window { charge.cents } else { 0 }
}

spec fn unexpired(charges: [Charge], window: Duration, time: Moment) -> Int {
  charges.sum(charge => weight(charge, window, time))
}

pub spec fn spent_in_window(history: [Entry], range: Text, window: Duration, end: Moment) -> Int {
  history.sum(entry => if entry.range == range and entry.charge.at <= end {
    weight(entry.charge, window, end)
  } else {
    0
  })
}

pub spec fn unexpired_in(history: [Entry], range: Text, window: Duration, time: Moment) -> Int {
  history.sum(entry => if entry.range == range { weight(entry.charge, window, time) } else { 0 })
}

spec fn counted(accounts: Map<Text, Account>, range: Text, window: Duration, time: Moment) -> Int {
  account = accounts.get(range) else return 0
  unexpired(account.charges, window, time)
}

// What still counts against a range, of charges that were saved.
pub spec fn owed_in(
  charges: Map<Text, List<Charge>>,
  range: Text,
  window: Duration,
  time: Moment,
) -> Int {
  own = charges.get(range) else return 0
  unexpired(own, window, time)
}

// Each of these does for a zone what its namesake does for a range.
pub spec fn spent_in_zone_window(
  history: [Entry],
  zones: [Zone],
  zone: Int,
  window: Duration,
  end: Moment,
) -> Int {
  history.sum(entry => if zoning.is_in(zones, zone, entry.range) and entry.charge.at <= end {
    weight(entry.charge, window, end)
  } else {
    0
  })
}

pub spec fn unexpired_in_zone(
  history: [Entry],
  zones: [Zone],
  zone: Int,
  window: Duration,
  time: Moment,
) -> Int {
  history.sum(entry => if zoning.is_in(zones, zone, entry.range) {
    weight(entry.charge, window, time)
  } else {
    0
  })
}

spec fn counted_in_zone(
  accounts: Map<Text, Account>,
  zones: [Zone],
  zone: Int,
  window: Duration,
  time: Moment,
) -> Int {
  accounts.entry_list().sum(entry => if zoning.is_in(zones, zone, entry.key) {
    unexpired(entry.value.charges, window, time)
  } else {
    0
  })
}

pub spec fn owed_in_zone(
  charges: Map<Text, List<Charge>>,
  zones: [Zone],
  zone: Int,
  window: Duration,
  time: Moment,
) -> Int {
  sum_in_zone(charges.entry_list(), zones, zone, window, time)
}

spec fn sum_in_zone(
  ranges: [MapEntry<Text, List<Charge>>],
  zones: [Zone],
  zone: Int,
  window: Duration,
  time: Moment,
) -> Int {
  ranges.sum(range => if zoning.is_in(zones, zone, range.key) {
    unexpired(range.value, window, time)
  } else {
    0
  })
}

// Says that no window, wherever it's placed, holds more of a range's charges than the allowance.
// Nor does one that spans a restart. Only an allowance that was lowered can be exceeded, by what
// was inherited, and nothing is added to such a window.
spec fn ranges_are_within(
  history: [Entry],
  inherited: Map<Text, List<Charge>>,
  window: Duration,
  allowance_cents: Int,
) -> Bool {
  opaque

  every range: Text, end: Moment {
    spent = spent_in_window(history, range, window, end)
    spent <= allowance_cents
      and (spent == 0 or spent + owed_in(inherited, range, window, end) <= allowance_cents)
  }
}

// Says that no charge took a zone past its allowance, in any window, even one that spans a restart.
spec fn zones_are_within(
  history: [Entry],
  inherited: Map<Text, List<Charge>>,
  window: Duration,
  zones: [Zone],
) -> Bool {
  opaque

  every at, zone in zones {
    every end: Moment {
      spent = spent_in_zone_window(history, zones, at, window, end)
      spent == 0 or spent + owed_in_zone(inherited, zones, at, window, end) <= zone.allowance_cents
    }
  }
}

// A charge that fits when it's made fits in every window, since older ones only leave it.
proof fn ranges_stay_within(
  history: [Entry],
  inherited: Map<Text, List<Charge>>,
  entry: Entry,
  window: Duration,
  allowance_cents: Int,
) {
  require ranges_are_within(history, inherited, window, allowance_cents)
  require unexpired_in(history, entry.range, window, entry.charge.at)
      + owed_in(inherited, entry.range, window, entry.charge.at)
      + entry.charge.cents
    <= allowance_cents

  claim ranges_are_within(history + [entry], inherited, window, allowance_cents)
}

proof fn zones_stay_within(
  history: [Entry],
  inherited: Map<Text, List<Charge>>,
  entry: Entry,
  window: Duration,
  zones: [Zone],
) {
  require zones_are_within(history, inherited, window, zones)
  require every at, zone in zones {
    if zoning.is_in(zones, at, entry.range) {
      unexpired_in_zone(history, zones, at, window, entry.charge.at)
          + owed_in_zone(inherited, zones, at, window, entry.charge.at)
          + entry.charge.cents
        <= zone.allowance_cents
    }
  }

  claim zones_are_within(history + [entry], inherited, window, zones)
}
