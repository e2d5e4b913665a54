# Notes

## Open questions
- **Does the service run as one process?** The spec doesn't say. Here it does: two Guides would each
  have their own allowances, and a crash forgets what was spent and guessed since the last `Save`.
- **What is a number range, and for how long does its allowance last?** Here a range is the numbers
  that share their first digits, and its allowance covers any stretch of time of a set length, so that
  it can't be spent twice around midnight. Both are settings, and every range has the same allowance.
- **Do carriers charge for a message that fails?** Here they do: a message is counted when it's
  ordered, and nothing is refunded.
- **Should guesses be limited for a number, across signups?** Here they aren't. A new signup has new
  guesses and a new allowance, so only the range's limits hold back someone who keeps starting over.
- **Does any service still hold a snapshot from before they had a checksum?** Here it may, so `Restore`
  still reads those, and can't tell if one is damaged. If none is left, stop reading them. A version
  from before the checksum can't read what's saved now, so a rollback needs an older snapshot.

## Rules that must always hold
1. Asking for another code never stops one that hasn't expired from working.
2. Nobody gets their wrong guesses back, by resending or by changing the number.
3. Once I change my number, no code that went to the old one works, even if I change it back.
4. A signup never costs more than its allowance.
5. A number range never costs more than its allowance, in any window of time.
6. When my countdown ends I can have a code, unless my signup has expired or something else has
   happened in the meantime.
7. A message is ordered by the policy's route to my number, on the channel that I asked for.
8. Saving and restoring gives back no money, no guess and no canceled code.

## Other rules
- A number is a plus sign and 7 to 15 digits. Spaces and dashes of any kind, invisible marks, dots, round
  brackets and "(0)" are ignored.
- An expired or canceled code uses up a guess. The last wrong guess locks the signup for good.
- An entry that matches a canceled code is refused, even if the same digits were sent again later.
- A code that went in several messages is credited to the last of them. One that has failed is passed
  over if another hasn't, and then so is one that has expired.
- A code is accepted once. After that the signup takes only receipts.
- A signup lasts until its last code expires, if that's after its own lifetime. About a minute after
  it ends, it may be forgotten, and its id is then unknown and free again.
- Each number in a signup has its own countdown, which texts and calls share. A corrected number can
  have a code at once, but going back to an earlier number skips no wait.
- A receipt never affects a code. A delivery outweighs a failure, in whichever order they come.
- A late delivery receipt withdraws the offer of a call, unless a call or enough texts have been sent.
- A carrier has a rate for each of its routes, so list it by country to rate it by country. Each route
  is credited with five completed messages, so one that's new or has been idle gets tried.
- A message counts as uncompleted from when it's sent, for its carrier and for its range.
- Messages to a slowed range don't count toward a carrier's rate. Calls are slowed as texts are, and
  honest users in the range wait along with everyone else.
- If the best carrier has to wait or costs too much, and another can send now, the other is used. If two are
  equal in every way, the first in the policy is.
- If the clock goes back, the Guide's time stands still until it catches up, and so do its countdowns.
  `New` and `Restore` use a clock that can't go back.
- `Restore` takes a changed policy, but signups in progress keep their allowance and limit on guesses.
  It refuses other range digits, another range window, or a snapshot that's damaged or from the future.
