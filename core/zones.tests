fn zones_of(prefixes: [Str]) -> List<Zone> {
  prefixes.map(prefix => Zone { prefix, allowance_cents: 0 })
}

test "a number is in the zone with its longest matching prefix, wherever that's listed" {
  var prefixes: List<Str> = ["+1", "+1876", "+", "+187"]
  prefixes.swap(each(0..4), each(0..4))
  zones = zones_of(prefixes)
  expect find(zones, "+18765550123") == prefixes.find("+1876")
  expect find(zones, "+18775550123") == prefixes.find("+187")
  expect find(zones, "+14155550123") == prefixes.find("+1")
  expect find(zones, "+447700900123") == prefixes.find("+")
}

test "a number may be in no zone" {
  expect find([], "+14155550123") is none
  expect find(zones_of(["+44", "+1876"]), "+14155550123") is none
}

test "a zone's prefix is like a route's, is no longer than a range, and doesn't repeat" {
  expect fault_in([], 7) is none
  expect fault_in(zones_of(["+", "+9", "+9989012"]), 7) is none
  expect fault_in(zones_of([each("", "998", "+0", "+99 8", "+99890123")]), 7) is not none
  expect fault_in(zones_of(["+44", "+1", "+44"]), 7) == "zone 2 repeats an earlier one"
}

test "a zone's allowance can't be negative" {
  expect fault_in([Zone { prefix: "+", allowance_cents: -1 }], 7) is not none
}
