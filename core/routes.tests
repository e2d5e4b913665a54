fn text_route(carrier: Str, prefix: Str, price_cents: Int = 1) -> Route {
  Route { carrier, channel: :text, prefix, price_cents }
}

test "each carrier's longest matching prefix applies, even if it costs more" {
  routes = [
    text_route("acme", "+", 2),
    text_route("acme", "+447", 9),
    text_route("acme", "+44", 4),
    text_route("bolt", "+44", 5),
    Route { carrier: "bolt", channel: :voice, prefix: "+4477", price_cents: 12 },
  ]

  expect serving(routes, "+447700900123", :text).map(route => route.price_cents) == [9, 5]
  expect serving(routes, "+447700900123", :voice).map(route => route.price_cents) == [12]
  expect serving(routes, "+14155550123", :text).map(route => route.price_cents) == [2]
  expect serving(routes, "+14155550123", :voice).is_empty()
  expect fault_in(routes) is none
}

test "a bad price list is explained" {
  good = text_route("acme", "+")
  expect fault_in([]) == "there are no routes"
  expect fault_in([good, text_route("", "+1")]) == "route 1 has no carrier"
  expect fault_in([text_route("acme", "44")]) == "route 0 needs a prefix such as + or +44"
  expect fault_in([text_route("acme", "+", each(0, -1))]) == "route 0 must cost at least a cent"
  expect fault_in([good, text_route("acme", "+", 2)]) == "route 1 repeats an earlier one"
}
