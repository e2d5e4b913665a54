// Keeps the Guide's records in step as messages are ordered and time passes.

part of resend

// Charges for a message, counts it toward every limit, and returns its order.
fn Guide.send(edit self, id: Str, route: Route) -> Order {
  require @signups.has(id) and route.price_cents > 0
  proved require @signups[id].can_afford(route)
  proved require @ledger.has_room(@range_of(@signups[id]), route.price_cents)
  proved require @ledger.zone_has_room(@range_of(@signups[id]), route.price_cents)

  spec before = (old @signups)[id]

  // With these, the proof of `request` needn't look inside.
  claim @ledger.now == old @ledger.now
  claim @ledger.history == old @ledger.history + [@entry_for(result)]
  claim (result.message, result.to, result.route) == (before.messages.size, before.number, route)
  claim result.expires_at == @ledger.now + @policy.code_lifetime
  claim every other: Text {
    other == id or identical(@signups.get(other), (old @signups).get(other))
  }

  claim @signups.get(id) is some(after)
    and after.has_sent(before, route, @ledger.now, result.expires_at)
  claim @counts_order(old self, result.to)
  claim if (old self).is_ready(before, route, @ledger.now) {
    every later: Moment {
      if later >= @ledger.now {
        @inboxes.recent(result.to, @policy.range_window, later) <= @policy.messages_per_number
      }
    }
  }

  claim if not before.is_vouched and (old self).is_ready(before, route, @ledger.now) {
    every later: Moment {
      if later >= @ledger.now { @has_reserves(result.to, later) }
    }
  }

  now = @ledger.now
  expires_at = now + @policy.code_lifetime
  range = copy @range_of(@signups[id])
  @ledger.charge(range, route.price_cents)

  // This is the zone's part of the claim about reserves.
  prove if @zone_limit(before) is some(zone) and (old self).is_ready(before, route, now) {
    every later: Moment {
      if later >= now { @ledger.zone_owed(zone.at, later) <= zone.cents }
    }
  }

  // It isn't the carrier's fault that nobody finishes in a slowed range. Nor that many resends go
  // to people who can't be reached, which would keep the carrier in second place there for good.
  is_rated =
    not @pacing.is_slowed(range, @policy, now) and not @signups[id].has_tried(route.channel)
  if is_rated { @ratings.add(route, now) }
  @pacing.add(range, @policy, now)

  // Without this, the claim about reserves takes a long search.
  prove if (old self).is_ready(before, route, now) {
    every later: Moment {
      if later >= now {
        @inboxes.recent(before.number, @policy.range_window, later) < @number_limit(before)
      }
    }
  }

  edit signup = @signups[id]
  @inboxes.add(signup.number, now)
  signup.send(route, now, expires_at, is_rated)
  Order { message: signup.messages.size - 1, to: signup.number, route, expires_at }
}

// A sweep visits everything, so it's done now and then, and not in every call.
const sweep_interval = 1m

// Moves the clock on, and forgets what's over. Returns the time, which never goes back.
fn Guide.advance(edit self, time: Moment) -> Moment {
  // What's forgotten makes no difference to what may be sent.
  claim every signup: Signup, route: Route, later: Moment {
    if later >= @ledger.now {
      @is_ready(signup, route, later) == (old self).is_ready(signup, route, later)
    }
  }

  @ledger.advance(time)
  now = @ledger.now
  if now >= @next_sweep {
    @signups.retain((_, signup) => signup.is_kept(now))
    @ledger.sweep()
    @ratings.sweep(@policy.rating_window, now)
    @pacing.sweep(@policy, now)
    @inboxes.sweep(@policy.inbox_span(), now)
    @next_sweep = now + sweep_interval
  }

  now
}
