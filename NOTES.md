# Notes

## Open questions
- **May a stranger use up my number's messages?** Here they can. Ten signups that name my number, over
  five minutes, leave me with no code for a day, and they can take each place as it comes free. The service
  could vouch for a signup, say after a CAPTCHA, and some of the limit could be kept for those.
- **Should a countdown include the time for which the clock is behind?** Here it doesn't. So after a
  restart on a clock that's 5 seconds behind, someone who waits just as long as they were told is held for
  up to 5 seconds more. Rule 6 goes by the Guide's time.

## Rules that must always hold
1. Asking for another code never stops one that hasn't expired from working.
2. Nobody gets their wrong guesses back, by resending or by changing the number.
3. Once I change my number, no code that went to the old one works, even if I change it back.
4. A signup never costs more than its allowance.
5. A number range never costs more than its allowance, in any window of time.
6. When my countdown ends I can have a code, unless my signup has expired or something else has
   happened in the meantime.
7. A message is ordered by the policy's route to my number, on the channel that I asked for.
8. Saving and restoring gives back no money, guess, canceled code or expired code, even if the clock is
   behind.
9. However many signups name my number, it never gets more than its limit of messages in any window, even
   one that spans restarts.
10. A signup's first message to my number waits until `FirstCountdown` after the last one that I got.

## Other rules
- A number is a plus sign and 7 to 15 digits. Spaces and dashes of any kind, invisible marks, dots, round
  brackets and "(0)" are ignored.
- An expired or canceled code uses up a guess. The last wrong guess locks the signup for good.
- An entry that matches a canceled code is refused, even if the same digits were sent again later.
- A code that went in several messages is credited to the last of them. One that has failed is passed
  over if another hasn't, and then so is one that has expired.
- A code is accepted once. After that the signup takes only receipts.
- A signup lasts until its last code expires, if that's after its own lifetime, so resends can keep it
  open until its allowance is spent. Once it ends it may be forgotten at any moment, and its id is then
  unknown and free again.
- Each number in a signup has its own countdown, which texts and calls share. A corrected number waits
  only as it would in a new signup, but going back to an earlier number skips no wait.
- The longest wait gives a hold's reason, and `NumberLimit` wins a tie. A hold that time can't end, such as
  a spent signup allowance, counts as the longest.
- A receipt never affects a code. A delivery outweighs a failure, in whichever order they come.
- A late delivery receipt withdraws the offer of a call, unless a call or enough texts have been sent.
- A carrier has a rate for each of its routes, so list it by country to rate it by country. Each route
  is credited with five completed messages, so one that's new or has been idle gets tried.
- A message counts as uncompleted from when it's sent, for its carrier and for its range.
- Messages to a slowed range don't count toward a carrier's rate. Calls are slowed as texts are, and
  honest users in the range wait along with everyone else.
- If the best carrier has to wait or costs too much, and another can send now, the other is used. If two are
  equal in every way, the first in the policy is.
- If the clock goes back, the Guide's time stands still until it catches up, and so do its countdowns.
  `New` and `Restore` use a clock that can't go back.
- `Restore` takes a changed policy, but signups in progress keep their allowance and limit on guesses.
  A slowed range serves out its present gap, and a longer rating window brings back no forgotten message.
  Nor does a longer `FirstCountdown`, but a number's messages are kept for at least `RangeWindow`.
- Messages in a snapshot from before `MessagesPerNumber` don't count toward it, or hold up another signup.
- A snapshot is dated by the clock at `Save`, or by the Guide's time if that's later.
- A snapshot from before they had a checksum counts as damaged.
