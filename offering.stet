// Works out what a request would get, which is a route or a hold. Nothing here changes the Guide.

part of resend

// A zone's position in the policy, and how much of its allowance one signup may use. Finding a zone
// searches the whole list, so an offer does that once, and passes this along beside the signup.
data ZoneLimit { at: Int, cents: Int }

fn Guide.range_of(self, signup: Signup) -> Text {
  phone.range_of(signup.number, @policy.range_digits)
}

// No zone's prefix is longer than a range, so a number is in its range's zone.
fn Guide.zone_of(self, signup: Signup) -> Int? { zones.find(@policy.zones, @range_of(signup)) }

// For a signup that isn't vouched for, each of these three limits is smaller by its reserve.
fn Guide.range_limit(self, signup: Signup) -> Int {
  @policy.range_allowance_cents - signup.withheld(@policy.range_reserve_cents)
}

// Returns none for a number that's in no zone.
fn Guide.zone_limit(self, signup: Signup) -> ZoneLimit? {
  at = try @zone_of(signup)
  zone = @policy.zones[at]
  ZoneLimit { at, cents: zone.allowance_cents - signup.withheld(zone.reserve_cents) }
}

fn Guide.number_limit(self, signup: Signup) -> Int {
  @policy.messages_per_number - signup.withheld(@policy.number_reserve)
}

// Both `request` and `status` ask this, so that a screen shows what a request would get.
fn Guide.offer(self, signup: Signup, channel: Channel, now: Moment) -> Offer {
  proved require now >= @ledger.now

  claim if result is :blocked(obstacle) {
    @is_held_until(obstacle.lifts_at, signup, channel, now)
  } else {
    every later: Moment {
      if later >= now { @can_send(signup, channel, later) }
    }
  }

  claim if result is :ready(route) { route.price_cents > 0 and signup.can_afford(route) }
  claim if result is :ready(route) { route.applies(@policy.routes, signup.number, channel) }
  claim if result is :ready(route) { @is_ready(signup, route, now) }
  claim if result is :ready(route) and now == @ledger.now {
    @ledger.has_room(@range_of(signup), route.price_cents)
      and @ledger.zone_has_room(@range_of(signup), route.price_cents)
  }

  serving = routes.serving(@policy.routes, signup.number, channel)
  cheapest = serving.min_by(route => route.price_cents)
    else return :blocked(Obstacle { reason: :no_carrier })

  // The first limit that rules out even the cheapest route gives the reason. The zone comes last,
  // and isn't looked for until then.
  if not signup.can_afford(cheapest) { return :blocked(Obstacle { reason: :signup_allowance }) }
  if cheapest.price_cents > @range_limit(signup) {
    return :blocked(Obstacle { reason: :range_allowance })
  }

  zone = @zone_limit(signup)
  usable = serving.filter(route => @could_pay(signup, zone, route))
  prove every route in @policy.routes {
    if @is_usable(signup, route, channel) { usable.has(route) }
  }

  if usable.is_empty() { return :blocked(Obstacle { reason: :zone_allowance }) }

  prove every route in usable {
    @policy.routes.has(route) and @is_usable(signup, route, channel)
  }

  var opens_at = now
  if channel == :voice and @can_text(signup, zone) {
    stuck_from = timing.stuck_from(signup.attempts(), @policy, now)
    opens_at = stuck_from else return :blocked(Obstacle { reason: :texts_not_stuck })
  }

  // Without this, the proof of what `candidate` requires is lost after unrelated edits.
  prove every route in usable { route.price_cents > 0 and @could_pay(signup, zone, route) }

  candidates = usable.map(route => @candidate(signup, zone, route, opens_at, now))
  prove every later: Moment {
    if later >= now {
      candidates.any(each => each.ready_at <= later)
        == (later + @policy.grace >= opens_at
          and any route in usable { @is_ready(signup, route, later) })
    }
  }

  offers.choose(candidates, now)
}

// Says whether a signup could ever pay for a route, however long it had to wait.
fn Guide.could_pay(self, signup: Signup, zone: ZoneLimit?, route: Route) -> Bool {
  signup.can_afford(route)
    and route.price_cents <= @range_limit(signup)
    and (zone is not some(limit) or route.price_cents <= limit.cents)
}

fn Guide.can_text(self, signup: Signup, zone: ZoneLimit?) -> Bool {
  proved require zone == @zone_limit(signup)

  claim result == @has_text_route(signup)

  routes.serving(@policy.routes, signup.number, :text).any(route => @could_pay(signup, zone, route))
}

// Works out when a route may be used. `opens_at` is when its channel may be.
fn Guide.candidate(
  self,
  signup: Signup,
  zone: ZoneLimit?,
  route: Route,
  opens_at: Moment,
  now: Moment,
) -> Candidate {
  proved require zone == @zone_limit(signup)
  proved require route.price_cents > 0 and @could_pay(signup, zone, route)

  claim result.route == route
  claim every later: Moment {
    if later >= @ledger.now {
      (result.ready_at <= later)
        == (later + @policy.grace >= opens_at and @is_ready(signup, route, later))
    }
  }

  claim if result.ready_at <= @ledger.now {
    @ledger.has_room(@range_of(signup), route.price_cents)
      and @ledger.zone_has_room(@range_of(signup), route.price_cents)
  }

  range = @range_of(signup)
  attempts = signup.attempts()

  // Of waits that end together, the first here gives the reason.
  room_at = @inboxes.room_at(signup.number, @number_limit(signup), @policy.range_window)
  var candidate = Candidate {
    route,
    ready_at: room_at else @ledger.now,
    reason: :number_limit,
    merit: Merit {
      tries: attempts.count(message => message.route.id() == route.id()),
      completion_rate: @ratings.rate(route, @policy.rating_window, now),
    },
  }

  range_at = @ledger.affordable_at(range, route.price_cents, @range_limit(signup))
  candidate.delay(range_at, :range_allowance)
  if zone is some(limit) {
    zone_at = @ledger.zone_affordable_at(limit.at, route.price_cents, limit.cents)
    candidate.delay(zone_at, :zone_allowance)
  }

  // Only these three waits may be cut short. The others keep limits that must always hold.
  grace = @policy.grace
  if not signup.is_vouched {
    candidate.delay(@pacing.next_at(range), :range_slowed, grace)
  }

  candidate.delay(opens_at, :texts_not_stuck, grace)
  candidate.delay(timing.countdown_end(attempts, route, @policy), :countdown, grace)

  if attempts.is_empty() {
    candidate.delay(@inboxes.room_at(signup.number, 1, @policy.first_countdown), :countdown)
  }

  candidate
}

// Returns the hold that the screen shows for a channel, or none if a request would be granted.
fn Guide.hold_on(self, signup: Signup, channel: Channel, now: Moment) -> Hold? {
  proved require now >= @ledger.now

  claim if signup.state(now) == :open {
    (result is none) == @can_send(signup, channel, now)
  } else {
    result == Hold { reason: :signup_closed }
  }

  claim if signup.state(now) == :open and result is some(hold) {
    hold.vouching_helps == @gains_by_vouching(signup, channel, now)
  }

  claim if signup.state(now) == :open and result is some(hold) and @policy.grace_fits(now) {
    @explains(hold, signup, channel, now)
  }

  if signup.state(now) != :open { return Hold { reason: :signup_closed } }
  :blocked(obstacle) = @offer(signup, channel, now) else return none
  @hold_for(obstacle, signup, channel, now)
}

// Returns the hold that's shown for an obstacle. Its wait ends one grace after the obstacle lifts,
// so a tap that's a moment early gets its code even where a limit allows no slack.
fn Guide.hold_for(self, obstacle: Obstacle, signup: Signup, channel: Channel, now: Moment) -> Hold {
  proved require now >= @ledger.now and @is_held_until(obstacle.lifts_at, signup, channel, now)

  claim result.vouching_helps == @gains_by_vouching(signup, channel, now)
  claim if @policy.grace_fits(now) { @lasts_as_shown(result, signup, channel, now) }

  Hold {
    reason: obstacle.reason,
    wait: obstacle.lifts_at.map(end => end - now + @policy.grace),
    vouching_helps: @vouching_helps(obstacle, signup, channel, now),
  }
}

// Says whether vouching would get a signup past an obstacle any sooner, by trying it.
fn Guide.vouching_helps(
  self,
  obstacle: Obstacle,
  signup: Signup,
  channel: Channel,
  now: Moment,
) -> Bool {
  proved require now >= @ledger.now and @is_held_until(obstacle.lifts_at, signup, channel, now)

  claim result == @gains_by_vouching(signup, channel, now)

  if signup.is_vouched { return false }
  @offer(signup.vouched(), channel, now).beats(obstacle)
}
