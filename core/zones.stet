// Groups of ranges, such as countries, that share an allowance.

import ./phone

pub data Zone {
  // A number is in the zone with its longest matching prefix, so "+" is the rest of the world.
  prefix: Text,
  // The most that it may cost in any stretch of time as long as the range window.
  allowance_cents: Int,
  // How much of that only vouched signups may use.
  reserve_cents: Int = 0,
}

// Returns the position of the zone that a number or a range is in.
pub fn find(zones: [Zone], number: Str) -> Int? {
  claim (result is none) == zones.all(zone => not number.starts_with(zone.prefix))
  claim if result is some(at) {
    0 <= at < zones.size and number.starts_with(zones[at].prefix) and every other in zones {
      if number.starts_with(other.prefix) { other.prefix.size <= zones[at].prefix.size }
    }
  }

  var found: Int? = none, longest = -1
  for at, zone in zones {
    if zone.prefix.size > longest and number.starts_with(zone.prefix) {
      found = at
      longest = zone.prefix.size
    }
  }

  found
}

// Says what's wrong with a list of zones, if anything is.
pub fn fault_in(zones: [Zone], range_digits: Int) -> Text? {
  claim if result is none {
    every zone in zones {
      0 <= zone.reserve_cents <= zone.allowance_cents and zone.prefix.size - 1 <= range_digits
    }
  }

  var seen = Set<Text>()
  for at, zone in zones {
    if not phone.is_prefix(zone.prefix) { return "zone {at} needs a prefix such as + or +44" }

    // Charges are saved by range, so a range can't be split between zones.
    if zone.prefix.size - 1 > range_digits { return "zone {at} has more digits than a range" }
    if not seen.add(zone.prefix) { return "zone {at} repeats an earlier one" }
    if zone.allowance_cents < 0 { return "zone {at} can't have a negative allowance" }
    if not 0 <= zone.reserve_cents <= zone.allowance_cents {
      return "zone {at} needs a reserve from 0 to its allowance"
    }
  }

  none
}
