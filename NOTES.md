# Notes

## Rules that must always hold
1. Asking for another code never stops one that hasn't expired from working.
2. Nobody gets their wrong guesses back, by resending or by changing the number.
3. Once I change my number, no code that went to the old one works, even if I change it back.
4. No order takes a signup past its allowance, or a range or a zone past its own in any window, even one that
   spans restarts.
5. However many signups name my number, it never gets more than its limit of messages in any window, even
   one that spans restarts. A signup's first message to it waits until `FirstCountdown` after the last that I got.
6. A signup that isn't vouched for never takes anything from a reserve.
7. If I ask within the grace of my countdown's end, or later, I get my code, unless my signup has expired
   or something else has happened in the meantime. That goes by the Guide's time.
8. A message is ordered by the policy's route to my number, on the channel that I asked for.
9. If I can be texted, my signup's first message to my number is a text, unless the policy's
   `TextsBeforeCall` is 0. If it had to be a call, more calls may follow.
10. A resend by the same channel never counts toward a carrier's rate, unless an earlier version counted it.
11. Saving and restoring gives back no money, guess, canceled code or expired code, even if the clock is
    behind. A planned stop, by `SaveAndClose`, loses no code, cent, guess or correction.
12. For at least a minute after my code is accepted, the service can read the number that I verified.
13. In the small caller, an earlier signup's code is a wrong guess in a later one.

## Other rules
SPEC.md and README.md give the rest.

### Numbers and policies
- A number is a plus sign and 7 to 15 digits. Spaces of any kind, invisible marks, dots and round brackets are
  ignored. A dash is any character with Unicode's Dash property.
- A policy is invalid if a zone's prefix repeats, isn't valid for a route or has more digits than a range, if
  an allowance, a reserve or the grace is negative, if a reserve in cents is above its allowance, or if the
  number's reserve isn't below its limit.

### Signups
- A code is accepted once, and the signup then takes only receipts. A receipt never affects a code.
- Once a signup ends it may be forgotten at any moment, and its id is then unknown. A verified one keeps its id
  taken for its extra minute, even across a restart.
- Changing back to an earlier number doesn't revive its vouching. The status still shows that a signup was
  vouched for once it has closed.

### Holds
- Each number in a signup has its own countdown, which texts and calls share. A corrected number waits
  only as it would in a new signup, but going back to an earlier number skips no wait.
- The longest wait, as it would be shown, gives a hold's reason. In a tie `NumberLimit` wins, then
  `RangeAllowance`, and then `ZoneAllowance`. A hold that time can't end, such as a spent signup allowance,
  counts as the longest. If several routes will be ready at the same moment, the first in the policy gives
  the reason.
- In Go a wait stops at the longest `time.Duration`.
- A shorter wait counts as vouching's help even if the signup would expire during it.
- A number can't be texted if no text's price fits what's left of its signup's allowance, and the whole of its
  range's and its zone's, less any reserve that the signup may not use.
- A late delivery receipt withdraws the offer of a call, unless a call or enough texts have been sent.
- Every message and completion counts toward its range's slowdown, and calls are slowed as texts are. So a
  vouched signup's message starts a slowed range's gap afresh.

### Carriers
- If the best carrier has to wait or costs too much, and another can send now, the other is used. If two are
  equal in every way, the first in the policy is.
- A carrier has a rate for each of its routes, so list it by country to rate it by country. Each route
  is credited with five completed messages, so one that's new or has been idle gets tried.
- A message is uncompleted from when it's sent, for its range and for any carrier that it counts toward.
- A message to a slowed range doesn't count toward a rate, vouched for or not, and no later one takes its place.
  Nor does going back to an earlier number make a message the first.
- An entered code is credited to the last message that carried it. One that has failed is passed over if another
  hasn't, and then so is one that has expired. If that message doesn't count toward a rate, no carrier gains, as
  when a code went in a first text and a resend.

### Clocks and restarts
- If the clock goes back, the Guide's time stands still until it catches up, and so do its countdowns.
  `New` and `Restore` use a clock that can't go back.
- A snapshot is dated by the clock at `Save`, or by the Guide's time if that's later.
- `Restore` takes a changed policy, but signups in progress keep their allowance and limit on guesses.
  A slowed range serves out its present gap, and a longer rating window brings back no forgotten message.
  Nor does a longer `FirstCountdown`, but a number's messages are kept for at least `RangeWindow`.
- After a restart that changed the zones, the report may show more than a zone's allowance.
- A snapshot from before they had a checksum counts as damaged. Messages in one from before `MessagesPerNumber`
  don't count toward it, or hold up another signup.
