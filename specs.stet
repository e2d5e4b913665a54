// The terms that the Guide's claims are written in. None of this runs.
//
// Some of these say again what the code works out, on purpose. If the two were merged, one slip
// would change both, and the proofs would still pass.

part of resend

spec fn Guide.accepts(self, id: Text, message: Int, time: Moment) -> Bool {
  @signups.get(id) is some(signup) and signup.accepts(message, time)
}

spec fn Guide.is_open(self, id: Text, time: Moment) -> Bool {
  @signups.get(id) is some(signup) and signup.state(time) == :open
}

// Says whether a request at some time would be granted, if nothing else happened before then.
spec fn Guide.would_grant(self, id: Text, channel: Channel, time: Moment) -> Bool {
  @is_open(id, time) and @can_send(@signups[id], channel, time)
}

spec fn Guide.can_send(self, signup: Signup, channel: Channel, time: Moment) -> Bool {
  (channel == :text
      or not @has_text_route(signup)
      or timing.is_stuck(signup.attempts(), @policy, time + @policy.grace))
    and any route in @policy.routes {
      @is_usable(signup, route, channel) and @is_ready(signup, route, time)
    }
}

// Says that there's a time at which a signup could only have a message if it were vouched for.
spec fn Guide.gains_by_vouching(self, signup: Signup, channel: Channel, now: Moment) -> Bool {
  opaque

  any later: Moment {
    later >= now
      and @can_send(signup.vouched(), channel, later)
      and not @can_send(signup, channel, later)
  }
}

// Says that a signup can't have a message now, and can from just `end` on. With none, it never can.
spec fn Guide.is_held_until(
  self,
  end: Moment?,
  signup: Signup,
  channel: Channel,
  now: Moment,
) -> Bool {
  not @can_send(signup, channel, now) and every later: Moment {
    if later >= now {
      @can_send(signup, channel, later) == (end is some(first) and later >= first)
    }
  }
}

// Says that a hold lasts until just the grace before its wait ends, or for good if it has no wait.
spec fn Guide.lasts_as_shown(
  self,
  hold: Hold,
  signup: Signup,
  channel: Channel,
  now: Moment,
) -> Bool {
  wait = hold.wait else return @is_held_until(none, signup, channel, now)
  end = now + (wait - @policy.grace)

  // A sum stops at the last Moment, so this says that the wait doesn't go past that.
  end - now == wait - @policy.grace and @is_held_until(end, signup, channel, now)
}

// Says that a hold is right about how long it lasts, and about whether vouching would help.
spec fn Guide.explains(self, hold: Hold, signup: Signup, channel: Channel, now: Moment) -> Bool {
  @lasts_as_shown(hold, signup, channel, now)
    and hold.vouching_helps == @gains_by_vouching(signup, channel, now)
}

spec fn Guide.has_text_route(self, signup: Signup) -> Bool {
  any route in @policy.routes { @is_usable(signup, route, :text) }
}

// Says that nothing but a wait could stand in a route's way.
spec fn Guide.is_usable(self, signup: Signup, route: Route, channel: Channel) -> Bool {
  opaque

  route.applies(@policy.routes, signup.number, channel)
    and signup.spent_cents + route.price_cents <= signup.allowance_cents
    and route.price_cents <= @range_limit(signup)
    and (@zone_limit(signup) is not some(zone) or route.price_cents <= zone.cents)
}

spec fn Guide.is_ready(self, signup: Signup, route: Route, time: Moment) -> Bool {
  opaque

  range = phone.range_of(signup.number, @policy.range_digits)
  @ledger.owed(range, time) + route.price_cents <= @range_limit(signup)
    and (@zone_limit(signup) is not some(zone)
      or @ledger.zone_owed(zone.at, time) + route.price_cents <= zone.cents)
    and (signup.is_vouched or @pacing.allows(range, time + @policy.grace))
    and time + @policy.grace >= (timing.countdown_end(signup.attempts(), route, @policy) else time)
    and @inboxes.recent(signup.number, @policy.range_window, time) < @number_limit(signup)
    and (not signup.attempts().is_empty()
      or @inboxes.recent(signup.number, @policy.first_countdown, time) == 0)
}

// Says that an id has the signup that it had before, if any, unless that's over and was forgotten.
spec fn Guide.leaves_alone(self, before: Guide, id: Text) -> Bool {
  was = before.signups.get(id) else return not @signups.has(id)
  if @signups.get(id) is some(signup) { signup == was } else { was.ends_at <= @ledger.now }
}

// Says what every call about one signup does: it sets the clock by the time that it's given, and
// leaves the other signups alone.
spec fn Guide.only_touches(self, before: Guide, id: Text, time: Moment) -> Bool {
  @ledger.now == max(before.ledger.now, time)
    and every other: Text { other == id or @leaves_alone(before, other) }
}

// Says that each number has the messages that it had, for as long as they matter, and one more if
// it has just been ordered one.
spec fn Guide.counts_order(self, before: Guide, to: Text?) -> Bool {
  every number: Text, span: Duration, later: Moment {
    if span <= max(@policy.range_window, @policy.first_countdown) and later >= @ledger.now {
      added = if to == number and later < @ledger.now + span { 1 } else { 0 }
      @inboxes.recent(number, span, later) == before.inboxes.recent(number, span, later) + added
    }
  }
}

// Says that nothing has been taken from the reserves of a number, its range and its zone.
spec fn Guide.has_reserves(self, number: Text, time: Moment) -> Bool {
  opaque

  range = phone.range_of(number, @policy.range_digits)
  @policy.messages_per_number - @inboxes.recent(number, @policy.range_window, time)
      >= @policy.number_reserve
    and @policy.range_allowance_cents - @ledger.owed(range, time) >= @policy.range_reserve_cents
    and (zones.find(@policy.zones, range) is not some(at)
      or @policy.zones[at].allowance_cents - @ledger.zone_owed(at, time)
        >= @policy.zones[at].reserve_cents)
}

spec fn Guide.entry_for(self, order: Order) -> ledger.Entry {
  charge = ledger.Charge { at: @ledger.now, cents: order.route.price_cents }
  ledger.Entry { range: phone.range_of(order.to, @policy.range_digits), charge }
}
