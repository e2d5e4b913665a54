// The ways to reach a number, and what each one costs.

import ./phone

pub type Channel = text | voice

// What one carrier charges to reach some numbers by one channel.
pub data Route {
  carrier: Text,
  channel: Channel,
  // The numbers that it reaches begin with this, as in "+44". A "+" alone means all of them.
  prefix: Text,
  // Round a fraction of a cent up, so that the allowances cover the real bill.
  price_cents: Int,
}

// Identifies a route, whatever its price.
pub type Id = (Text, Channel, Text)

pub fn Route.id(self) -> Id { (@carrier, @channel, @prefix) }

// Says that a route is the one that its carrier would bill a message by. As on a price list, the
// carrier's longest matching prefix applies.
pub spec fn Route.applies(self, routes: [Route], number: Str, channel: Channel) -> Bool {
  routes.has(self)
    and @channel == channel
    and number.starts_with(@prefix)
    and every other in routes {
      if other.carrier == @carrier
          and other.channel == channel
          and number.starts_with(other.prefix) {
        other.prefix.size <= @prefix.size
      }
    }
}

// Returns each carrier's route to a number.
pub fn serving(routes: [Route], number: Str, channel: Channel) -> List<Route> {
  claim every route in result { route.applies(routes, number, channel) }
  claim every route in routes {
    if route.applies(routes, number, channel) { result.has(route) }
  }

  matching = routes.filter(route => route.channel == channel and number.starts_with(route.prefix))
  matching.filter(route => not matching.any(other => {
    other.carrier == route.carrier and other.prefix.size > route.prefix.size
  }))
}

// Says what's wrong with a price list, if anything is.
pub fn fault_in(routes: [Route]) -> Text? {
  claim if result is none {
    every route in routes { route.price_cents >= 1 }
  }

  if routes.is_empty() { return "there are no routes" }

  var seen = Set<Id>()
  for at, route in routes {
    if route.carrier.is_empty() { return "route {at} has no carrier" }
    if not phone.is_prefix(route.prefix) { return "route {at} needs a prefix such as + or +44" }

    // No allowance would limit a message that's free.
    if route.price_cents < 1 { return "route {at} must cost at least a cent" }
    if not seen.add(route.id()) { return "route {at} repeats an earlier one" }
  }

  none
}
