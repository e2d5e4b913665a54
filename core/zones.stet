// Groups of ranges, such as countries, that share an allowance.

import ./phone

pub data Zone {
  // A number is in the zone with its longest matching prefix, so "+" is the rest of the world.
  prefix: Text,
  // The most that it may cost in any stretch of time as long as the range window.
  allowance_cents: Int,
  // How much of that only vouched signups may use.
  reserve_cents: Int = 0,
}

// Says that a zone's prefix is the longest that a number has. No valid list has a tie, but the
// first would win.
spec fn is_longest(zones: [Zone], at: Int, number: Str) -> Bool {
  0 <= at < zones.size and number.starts_with(zones[at].prefix) and every other_at, other in zones {
    if number.starts_with(other.prefix) {
      other.prefix.size < zones[at].prefix.size
        or (other.prefix.size == zones[at].prefix.size and other_at >= at)
    }
  }
}

// Returns the position of the zone that a number or a range is in.
pub fn find(zones: [Zone], number: Str) -> Int? {
  claim (result is none) == zones.all(zone => not number.starts_with(zone.prefix))
  claim if result is some(at) { 0 <= at < zones.size }
  claim if result is some(at) { is_longest(zones, at, number) }

  var found: Int? = none, longest = -1
  for at, zone in zones {
    invariant if found is some(best) {
      is_longest(zones[..at], best, number) and longest == zones[best].prefix.size
    } else {
      longest == -1 and zones[..at].all(each => not number.starts_with(each.prefix))
    }

    if zone.prefix.size > longest and number.starts_with(zone.prefix) {
      found = at
      longest = zone.prefix.size
    }
  }

  found
}

pub spec fn is_in(zones: [Zone], zone: Int, number: Str) -> Bool {
  opaque

  find(zones, number) == zone
}

// Says what's wrong with a list of zones, if anything is.
pub fn fault_in(zones: [Zone], range_digits: Int) -> Text? {
  claim if result is none {
    every zone in zones {
      0 <= zone.reserve_cents <= zone.allowance_cents and zone.prefix.size - 1 <= range_digits
    }
  }

  var seen = Set<Text>()
  for at, zone in zones {
    if not phone.is_prefix(zone.prefix) { return "zone {at} needs a prefix such as + or +44" }

    // Charges are saved by range, so a range can't be split between zones.
    if zone.prefix.size - 1 > range_digits { return "zone {at} has more digits than a range" }
    if not seen.add(zone.prefix) { return "zone {at} repeats an earlier one" }
    if zone.allowance_cents < 0 { return "zone {at} can't have a negative allowance" }
    if not 0 <= zone.reserve_cents <= zone.allowance_cents {
      return "zone {at} needs a reserve from 0 to its allowance"
    }
  }

  none
}
