# Reviews

## 2027-01-09, of 66d2bb2
**No bug found.** All of this went through the Go package, by a caller that isn't committed.

- 3,000 random runs of 300 steps, with graces from 0 to just under the countdown, tight limits, reserves and
  endless durations. A Guide that kept restarting answered as one that never did. None of 113,000 orders
  passed a limit, by a separate count. Each of 126,000 holds ended just one grace before its wait did, to
  the microsecond, and `Status` had shown the same hold.
- Odd numbers and ids (empty, with a NUL, not UTF-8, 10 MB and more), message numbers out of range, and a
  snapshot that was empty, doubled, or cut short at every byte.
- 64 goroutines that emptied one zone while saving, under the race detector. The cents added up.
- Two million signups at one instant, with 250 zones: 6 s to save and restore, and 0.4 s to forget them. With
  100,000 routes, a request and a status took under 1 ms. 100,000 restores leaked no memory.
- The demo, and README.md's example from another module.

### For the owner to decide
Each was seen, and could hurt a user. The policy is the default, unless it says otherwise. Times are in seconds.

1. **A verified number can be gone before the service reads it.** README.md says to take it from `Status`, and
   NOTES.md that a signup may be forgotten once it ends. A code was accepted 1 ms before its signup's end.
   Another signup started 2 ms later, and `Status` then gave `ErrUnknownSignup`.
2. **A restart on a clock that's far ahead refills every allowance, with no warning.** Restored a year ahead, a
   full zone granted a text. What it then saved gave `ErrClockBehind` on the right clock, as it would for a year.
3. **Someone can be left with no text and no call, though a call would fit.** Texts cost 10 cents and calls 2,
   and a zone of 15 has had one text. A new signup's text is held for 24 hours, and its call is held (texts
   not stuck, no wait), since it counts as one that can be texted.
4. **Does rule 14, "a text first", end with the first call?** With those prices, and a zone of 100 with 95
   reserved, a signup gets a call at 0 and is vouched for. At 30 it could have a text, and has never tried one,
   yet gets a second call. Rule 14 doesn't give this exception, but removing it would break rule 13.
5. **Some dashes and brackets make a number invalid,** though NOTES.md says that "dashes of any kind" and round
   brackets are ignored. "+1 415−555−0123" with minus signs (U+2212), and "+1（415）5550123" with full-width
   brackets, both give `ErrInvalidNumber`.
6. **A long grace all but removes the first countdown.** At 29.999, which is valid, one signup got two texts
   1 ms apart. And whatever the grace, a bot that asks within it beats a person who waits for zero: with 2, in
   a slowed range, the bot got the text at 28, and the person was held at 30 for another 58.
7. **A countdown can outlast its signup.** One at 3,590 showed 30, and the tap at its end gave
   `ErrSignupExpired`. A screen has to compare the wait with `ExpiresAt`.
8. **The open question in NOTES.md shows on a plain countdown too.** With a grace of 2, someone who starts over
   just after a text is shown "countdown, 32 s".

README.md's limits are as it says:
- After a crash, a canceled code verified the old number. A message's number was also given out twice, for
  two phones, so a service that keeps its codes could verify the wrong one.
- A stranger's ten signups shut a number out for a day, even for a vouched signup, when there's no reserve.
- Other spellings escape a number's limit. A number with digits added, which some networks ignore, got 20
  texts at once. "+44 07700…" and "+44 7700…" got one each, and "+39 (0)6…" lost its 0.
- After a restart on a clock 5 seconds behind, a countdown that showed 10 still had 5 left when that was up.

### What's called proved
Each of these slips, made in a copy, left all 259 claims proved and made a sentence in README.md false. The tests
caught each one. README.md now says so.
- A correction resets the times of a signup's messages, or the countdown overlooks calls. Either lets a resend
  come too soon.
- Choosing a route panics whenever it should give a wait.

README.md also said that a signup's first message is never within `FirstCountdown` of another. That's only so
of an earlier one: a first message and another signup's resend both went to one number at 30.
