# Notes

## Rules that must always hold
1. Asking for another code never stops one that hasn't expired from working.
2. Nobody gets their wrong guesses back, by resending or by changing the number.
3. Once I change my number, no code that went to the old one works, even if I change it back.
4. A signup never costs more than its allowance.
5. A number range never costs more than its allowance, in any window of time.
6. If I ask within the grace of my countdown's end, or later, I get my code, unless my signup has expired
   or something else has happened in the meantime. That goes by the Guide's time.
7. A message is ordered by the policy's route to my number, on the channel that I asked for.
8. Saving and restoring gives back no money, guess, canceled code or expired code, even if the clock is
   behind.
9. However many signups name my number, it never gets more than its limit of messages in any window, even
   one that spans restarts.
10. A signup's first message to my number waits until `FirstCountdown` after the last one that I got.
11. No order takes a zone past its allowance, in any window, even one that spans restarts.
12. A signup that isn't vouched for never takes anything from a reserve.
13. If I can be texted, my signup's first message to my number is a text, unless the policy's
    `TextsBeforeCall` is 0. If it had to be a call, more calls may follow.
14. A resend by the same channel never counts toward a carrier's rate, unless an earlier version counted it.
15. In the small caller, an earlier signup's code is a wrong guess in a later one.
16. A planned stop, by `SaveAndClose`, loses no code, cent, guess or correction.
17. For at least a minute after my code is accepted, the service can read the number that I verified.

## Other rules
- A number is a plus sign and 7 to 15 digits. Spaces of any kind, every character with Unicode's Dash
  property, invisible marks, dots, round brackets and "(0)" are ignored. The brackets may be full-width.
- An expired or canceled code uses up a guess. The last wrong guess locks the signup for good.
- An entry that matches a canceled code is refused, even if the same digits were sent again later.
- A code that went in several messages is credited to the last of them. One that has failed is passed
  over if another hasn't, and then so is one that has expired. So a code that went in a first text and a
  resend is credited to the resend, and no carrier gains.
- A code is accepted once. After that the signup takes only receipts.
- A signup lasts until its last code expires, if that's after its own lifetime, so resends can keep it
  open until its allowance is spent. Once it ends it may be forgotten at any moment, and its id is then
  unknown. `Start` would take that id again, but a service mustn't give it one twice.
- A verified signup is remembered for at least a minute past its end, even across a restart. Its id stays
  taken meanwhile, and the end that its status shows doesn't move.
- Each number in a signup has its own countdown, which texts and calls share. A corrected number waits
  only as it would in a new signup, but going back to an earlier number skips no wait.
- A resend countdown, the wait for a call and a slowed range's gap are shown in full, and a request is
  granted up to the grace before they end. Any other wait is shown longer by the grace. The status shows no
  hold once a request would be granted, and a hold with no wait isn't affected. In Go a wait stops at the
  longest `time.Duration`.
- An early message is an ordinary one. Its code's lifetime, the next countdown and its range's gap run from
  when it was ordered. The grace doesn't lengthen the life of a code or a signup.
- A policy is invalid if its grace is negative, or isn't shorter than `FirstCountdown`. A restart may change
  the grace, with effect at once.
- The longest wait, as it would be shown, gives a hold's reason. In a tie `NumberLimit` wins, then
  `RangeAllowance`, and then `ZoneAllowance`. A hold that time can't end, such as a spent signup allowance,
  counts as the longest. If several routes will be ready at the same moment, the first in the policy gives
  the reason.
- A number is in the zone with its longest matching prefix, and no other. A number in no zone has no such
  limit. A zone's allowance works as a range's does, so a number whose zone could never pay for a text
  can't be texted, and may be called first.
- A policy is invalid if a zone's prefix repeats, isn't valid for a route or has more digits than a range,
  if an allowance or a reserve is negative, if a reserve in cents is above its allowance, or if the
  number's reserve isn't below its limit.
- After a restart, what was spent within the window counts toward the zone that its number is now in. So
  the report may show more than a zone's allowance. It shows at most 2^63 - 1 cents.
- Only an open signup can be vouched for. That lasts until its number changes, and changing back doesn't
  revive it. The status still shows it once the signup has closed.
- A vouched signup doesn't wait for a slowed range, and may use the reserves. Every other rule applies to
  it, and its messages count as any others do, so each starts a slowed range's gap afresh.
- For a signup that isn't vouched for, each limit is smaller by its reserve, and everyone's messages count
  toward that smaller limit.
- Vouching may take a call away. If a reserve leaves too little for any text, but enough for a cheaper call,
  a signup that isn't vouched for is offered the call at once. Once it's vouched for it can be texted, and
  so tries that first, unless it has already had the call.
- A hold says that vouching helps just when the request would then be granted, or have a shorter wait, or a
  wait where now it has none. That's so even if the signup would expire during the shorter wait.
- A receipt never affects a code. A delivery outweighs a failure, in whichever order they come.
- A late delivery receipt withdraws the offer of a call, unless a call or enough texts have been sent.
- A carrier has a rate for each of its routes, so list it by country to rate it by country. Each route
  is credited with five completed messages, so one that's new or has been idle gets tried.
- A resend by the same channel counts toward a carrier's rate neither as sent nor as completed, and its code
  credits no other message's carrier. Going back to an earlier number starts nothing afresh. A message in a
  snapshot counts as it did when it was saved.
- Every message and completion counts toward its range's slowdown. A message is uncompleted from when it's
  sent, for its range and for any carrier that it counts toward.
- Messages to a slowed range don't count toward a carrier's rate, vouched for or not, and no later one takes
  their place. Calls are slowed as texts are, and honest users in the range wait along with everyone else
  until they're vouched for.
- If the best carrier has to wait or costs too much, and another can send now, the other is used. If two are
  equal in every way, the first in the policy is.
- If the clock goes back, the Guide's time stands still until it catches up, and so do its countdowns.
  `New` and `Restore` use a clock that can't go back.
- `Restore` takes a changed policy, but signups in progress keep their allowance and limit on guesses.
  A slowed range serves out its present gap, and a longer rating window brings back no forgotten message.
  Nor does a longer `FirstCountdown`, but a number's messages are kept for at least `RangeWindow`.
- Messages in a snapshot from before `MessagesPerNumber` don't count toward it, or hold up another signup.
- If `SaveAndClose` can't save, it doesn't close. On a Guide that's closed, it gives `ErrClosed`.
- A snapshot is dated by the clock at `Save`, or by the Guide's time if that's later.
- A snapshot from before they had a checksum counts as damaged.
