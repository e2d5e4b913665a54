// Rules about several calls. Each makes the real calls, and is proved for every Guide.

part of resend

// Returns what a request decides, or none if it fails, and the Guide after it. A claim can't edit
// one itself.
fn requested(guide: Guide, id: Str, channel: Channel, time: Moment) -> (Decision?, Guide) {
  var after = copy guide
  decision = after.request(id, channel, time) catch _ { return (none, after) }
  (decision, after)
}

// The same for a look at the screen.
fn looked(guide: Guide, id: Str, time: Moment) -> (Status?, Guide) {
  var after = copy guide
  status = after.status(id, time) catch _ { return (none, after) }
  (status, after)
}

// Returns the Guide after an entry, if that's accepted.
fn accepted(guide: Guide, id: Str, matches: [Int], time: Moment) -> Guide? {
  var after = copy guide
  verdict = after.enter(id, matches, time) catch _ { return none }
  if verdict == :accepted { after } else { none }
}

// Returns the Guide after a start, whether or not that's refused.
fn started(guide: Guide, id: Str, number: Str, time: Moment) -> Guide {
  var after = copy guide
  after.start(id, number, time) catch _ {}
  after
}

// Returns what a request decides just after the signup has been vouched for.
fn vouched_and_requested(guide: Guide, id: Str, channel: Channel, time: Moment) -> Decision? {
  proved require guide.policy.grace_fits(max(time, guide.ledger.now))

  spec now = max(time, guide.ledger.now)

  claim (result is not none) == guide.is_open(id, now)

  // Any hold that was right beforehand has told truly whether this request does better.
  claim every hold: Hold {
    if result is some(decision) and guide.explains(hold, guide.signups[id], channel, now) {
      hold.vouching_helps == improves_on(decision, hold)
    }
  }

  var after = copy guide
  after.vouch(id, time) catch _ { return none }
  spec between = after
  decision = after.request(id, channel, time) catch _ { return none }

  // `request` speaks of the Guide after the vouching, and the hold of the one before. Vouching
  // changes only the signup, so these two steps restate the decision for the earlier Guide.
  prove between.leads_to(decision, between.signups[id], channel, now)
  prove guide.leads_to(decision, guide.signups[id].vouched(), channel, now)

  // The lemma is about one hold, so this applies it to each.
  prove every hold: Hold {
    if guide.explains(hold, guide.signups[id], channel, now) {
      hold.vouching_helps == improves_on(decision, hold)
    }
  } by {
    if guide.explains(hold, guide.signups[id], channel, now) {
      advice_is_right(guide, guide.signups[id], channel, now, hold, decision)
    }
  }

  decision
}

// Says that a decision is right about when a signup can have a message.
spec fn Guide.leads_to(
  self,
  decision: Decision,
  signup: Signup,
  channel: Channel,
  now: Moment,
) -> Bool {
  :hold(hold) = decision else return @can_send(signup, channel, now)
  @lasts_as_shown(hold, signup, channel, now)
}

// Says that a decision grants a request, or has a shorter wait than a hold, or has a wait where the
// hold has none.
spec fn improves_on(decision: Decision, hold: Hold) -> Bool {
  :hold(next) = decision else return true
  wait = next.wait else return false
  hold.wait is not some(longer) or wait < longer
}

// `vouching_helps` is defined by whether there's a moment when only a vouched signup could have a
// message. This shows that it comes to what a service sees, which is a better decision after
// vouching.
proof fn advice_is_right(
  guide: Guide,
  signup: Signup,
  channel: Channel,
  now: Moment,
  hold: Hold,
  decision: Decision,
) {
  require guide.explains(hold, signup, channel, now)
  require guide.leads_to(decision, signup.vouched(), channel, now)

  claim hold.vouching_helps == improves_on(decision, hold)

  // The prover can't guess that moment, so the step names one. It's the first at which the vouched
  // signup can have a message, and if the decision is better, the hold hasn't ended by then.
  first = if decision is :hold(next) and next.wait is some(wait) {
    now + (wait - guide.policy.grace)
  } else {
    now
  }

  prove if improves_on(decision, hold) {
    first >= now
      and guide.can_send(signup.vouched(), channel, first)
      and not guide.can_send(signup, channel, first)
  }
}

// Within the grace of the end of the countdown that a request was given, the same request is
// granted, then or at any later time before the signup expires, and not sooner. `now` is the
// Guide's time.
pub proof fn countdown_gives_a_code(
  guide: Guide,
  id: Str,
  channel: Channel,
  time: Moment,
  later: Moment,
) {
  require guide.policy.grace_fits(max(time, guide.ledger.now))

  spec now = max(time, guide.ledger.now)

  claim if requested(guide, id, channel, time) returns (some(:hold(hold)), after) {
    if hold.wait is some(wait) and now <= later < guide.signups[id].ends_at {
      if requested(after, id, channel, later) returns (decision, _) {
        (decision is some(:send(_))) == (later - now >= wait - guide.policy.grace)
      }
    }
  }
}

// So it is with a countdown on the screen, and at once if the screen shows no hold.
pub proof fn screen_is_right(guide: Guide, id: Str, channel: Channel, time: Moment, later: Moment) {
  require guide.policy.grace_fits(max(time, guide.ledger.now))

  spec now = max(time, guide.ledger.now)

  claim if looked(guide, id, time) returns (some(status), after) {
    shown = if channel == :text { status.text } else { status.voice }
    if status.state == :open and now <= later < status.expires_at {
      if requested(after, id, channel, later) returns (decision, _) {
        (decision is some(:send(_)))
          == (shown is not some(hold)
            or (hold.wait is some(wait) and later - now >= wait - guide.policy.grace))
      }
    }
  }
}

// The grace doesn't flood a phone. Unless the signup's last message to it failed, a resend gains no
// more than the grace on the shortest countdown.
pub proof fn resends_stay_apart(guide: Guide, id: Str, channel: Channel, time: Moment) {
  spec now = max(time, guide.ledger.now)

  claim if requested(guide, id, channel, time) returns (some(:send(_)), _) {
    if guide.signups[id].attempts().last() is some(latest) and latest.delivery != :failed {
      now + guide.policy.grace >= latest.sent_at + guide.policy.first_countdown
    }
  }
}

// A signup's first message to a number that can be texted is a text, unless the policy asks for
// none before a call. If it had to be a call, more calls may follow.
pub proof fn text_comes_first(guide: Guide, id: Str, time: Moment) {
  claim if requested(guide, id, :voice, time) returns (some(:send(order)), _) {
    guide.signups[id].messages.any(message => message.to == order.to)
      or not guide.has_text_route(guide.signups[id])
      or guide.policy.texts_before_call <= 0
  }
}

// A hold says that vouching helps just when the same request would then do better.
pub proof fn vouching_helps_as_told(guide: Guide, id: Str, channel: Channel, time: Moment) {
  require guide.policy.grace_fits(max(time, guide.ledger.now))

  claim if requested(guide, id, channel, time) returns (some(:hold(hold)), after) {
    if vouched_and_requested(after, id, channel, time) returns next {
      next is some(decision) and hold.vouching_helps == improves_on(decision, hold)
    }
  }
}

// So does a hold on the screen.
pub proof fn vouching_helps_as_shown(guide: Guide, id: Str, channel: Channel, time: Moment) {
  require guide.policy.grace_fits(max(time, guide.ledger.now))

  claim if looked(guide, id, time) returns (some(status), after) {
    shown = if channel == :text { status.text } else { status.voice }
    if shown is some(hold) and vouched_and_requested(after, id, channel, time) returns next {
      hold.vouching_helps == (next is some(decision) and improves_on(decision, hold))
    }
  }
}

// The claims about when a request is granted use these limits, so this says what they are.
pub proof fn reserves_are_for_the_vouched(guide: Guide, id: Str) {
  require guide.signups.has(id)

  spec signup = guide.signups[id]
  spec policy = guide.policy

  claim policy.range_allowance_cents - guide.range_limit(signup)
    == if signup.is_vouched { 0 } else { policy.range_reserve_cents }
  claim policy.messages_per_number - guide.number_limit(signup)
    == if signup.is_vouched { 0 } else { policy.number_reserve }

  // The ledger goes by ranges, and yet charges the zone with the number's longest matching prefix.
  claim guide.zone_of(signup) == zones.find(policy.zones, signup.number)
  claim guide.zone_limit(signup)?.at == guide.zone_of(signup)
  claim if guide.zone_limit(signup) is some(limit) {
    zone = policy.zones[limit.at]
    zone.allowance_cents - limit.cents == if signup.is_vouched { 0 } else { zone.reserve_cents }
  }
}

// For a minute after my code is accepted, the service can read the number that I verified, even if
// someone starts a signup meanwhile, under any id. Guide's own claims extend that to other calls.
pub proof fn verified_number_can_be_read(
  guide: Guide,
  id: Str,
  matches: [Int],
  time: Moment,
  other_id: Str,
  other_number: Str,
  later: Moment,
) {
  require later - max(time, guide.ledger.now) <= 1m

  claim if accepted(guide, id, matches, time) returns some(verified) {
    if looked(started(verified, other_id, other_number, later), id, later) returns (shown, _) {
      shown is some(status)
        and status.state == :verified
        and status.number == guide.signups[id].number
    }
  }
}

// A restart keeps every signup as it was, with its spending, its wrong guesses and its canceled
// codes, and every range owes what it did. Time doesn't go back, so no expired code revives. That's
// so even if the policy has changed.
pub proof fn restart_forgets_nothing(before: Guide, saved_at: Moment, policy: Policy, now: Moment) {
  spec taken_at = max(before.ledger.now, saved_at)

  claim if Guide.restore(policy, before.save(saved_at), now) returns after {
    after.signups == before.signups
      and after.ratings == before.ratings
      and after.pacing == before.pacing
      and after.ledger.now == max(now, taken_at)
      and taken_at - now <= 5s
      and policy.range_digits == before.policy.range_digits
      and policy.range_window == before.policy.range_window
      and every range: Text, time: Moment {
        after.ledger.owed(range, time) == before.ledger.owed(range, time)
      }
  }
}

// A ledger keeps its history and what it inherited within the allowance. A restart passes both on,
// so the allowance holds over any number of restarts.
pub proof fn restart_passes_charges_on(
  before: Guide,
  saved_at: Moment,
  policy: Policy,
  now: Moment,
  range: Text,
  time: Moment,
) {
  require time >= max(now, before.ledger.now)

  spec window = before.policy.range_window

  claim if Guide.restore(policy, before.save(saved_at), now) returns after {
    ledger.owed_in(after.ledger.inherited, range, window, time)
      >= ledger.owed_in(before.ledger.inherited, range, window, time)
        + ledger.unexpired_in(before.ledger.history, range, window, time)
  }
}

// Whatever zones a restart brings, each inherits just what its ranges had inherited or been
// charged.
pub proof fn restart_passes_charges_to_zones(
  before: Guide,
  saved_at: Moment,
  policy: Policy,
  now: Moment,
  zone: Int,
  time: Moment,
) {
  require time >= max(now, before.ledger.now)

  spec window = before.policy.range_window

  claim if Guide.restore(policy, before.save(saved_at), now) returns after {
    ledger.owed_in_zone(after.ledger.inherited, policy.zones, zone, window, time)
      == ledger.owed_in_zone(before.ledger.inherited, policy.zones, zone, window, time)
        + ledger.unexpired_in_zone(before.ledger.history, policy.zones, zone, window, time)
  }
}

// Every number has the messages that it had, so its limit and its countdown span restarts.
pub proof fn restart_passes_messages_on(
  before: Guide,
  saved_at: Moment,
  policy: Policy,
  now: Moment,
) {
  claim if Guide.restore(policy, before.save(saved_at), now) returns after {
    every number: Text, span: Duration, time: Moment {
      after.inboxes.recent(number, span, time) == before.inboxes.recent(number, span, time)
    }
  }
}

// What was saved is taken, even if the clock is up to 5 seconds behind.
pub proof fn restart_works(before: Guide, saved_at: Moment, policy: Policy, now: Moment) {
  require policies.fault_in(policy) is none and max(before.ledger.now, saved_at) - now <= 5s
  require policy.range_digits == before.policy.range_digits
  require policy.range_window == before.policy.range_window

  claim Guide.restore(policy, before.save(saved_at), now).policy == policy
}

// It's never called damaged, since it would be thrown away. The policy is blamed if it's at fault,
// and otherwise the clock.
pub proof fn good_snapshot_is_not_blamed(
  before: Guide,
  saved_at: Moment,
  policy: Policy,
  now: Moment,
) {
  claim not (Guide.restore(policy, before.save(saved_at), now) fails :bad_snapshot(_))
  claim (Guide.restore(policy, before.save(saved_at), now) fails :bad_policy(_))
    == (policies.fault_in(policy) is not none
      or policy.range_digits != before.policy.range_digits
      or policy.range_window != before.policy.range_window)
}

// If any one byte of what was saved has changed, it's refused. `save` claims that it's intact.
pub proof fn damage_is_refused(policy: Policy, saved: [u8], damaged: [u8], at: Int, now: Moment) {
  require snapshots.is_intact(saved) and damaged.size == saved.size and 0 <= at < saved.size
  require damaged[at] != saved[at] and damaged == saved.with_item_at(at, damaged[at])

  claim Guide.restore(policy, damaged, now) fails
  claim if policies.fault_in(policy) is none {
    Guide.restore(policy, damaged, now) fails :bad_snapshot(_)
  }

  snapshots.damage_shows(saved, at, damaged[at])
}
