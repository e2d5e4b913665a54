# Reviews

## 2027-01-09, of 66d2bb2
**No bug found.** All of this went through the Go package, by a caller that isn't committed.

- 3,000 random runs of 300 steps, with graces from 0 to just under the countdown, tight limits, reserves and
  endless durations. A Guide that kept restarting answered as one that never did. None of 113,000 orders
  passed a limit, by a separate count. Each of 126,000 holds ended just one grace before its wait did, to
  the microsecond, and `Status` had shown the same hold.
- Odd numbers and ids (empty, with a NUL, not UTF-8, 10 MB and more), message numbers out of range, and a
  snapshot that was empty, doubled, or cut short at every byte.
- 64 goroutines that emptied one zone while saving, under the race detector. The cents added up.
- Two million signups at one instant, with 250 zones: 6 s to save and restore, and 0.4 s to forget them. With
  100,000 routes, a request and a status took under 1 ms. 100,000 restores leaked no memory.
- The demo, and README.md's example from another module.

### For the owner to decide
Each was seen, and could hurt a user. The policy is the default, unless it says otherwise. Times are in seconds.

1. **A verified number can be gone before the service reads it.** README.md says to take it from `Status`, and
   NOTES.md that a signup may be forgotten once it ends. A code was accepted 1 ms before its signup's end.
   Another signup started 2 ms later, and `Status` then gave `ErrUnknownSignup`.
2. **A restart on a clock that's far ahead refills every allowance, with no warning.** Restored a year ahead, a
   full zone granted a text. What it then saved gave `ErrClockBehind` on the right clock, as it would for a year.
3. **Someone can be left with no text and no call, though a call would fit.** Texts cost 10 cents and calls 2,
   and a zone of 15 has had one text. A new signup's text is held for 24 hours, and its call is held (texts
   not stuck, no wait), since it counts as one that can be texted.
4. **Does rule 14, "a text first", end with the first call?** With those prices, and a zone of 100 with 95
   reserved, a signup gets a call at 0 and is vouched for. At 30 it could have a text, and has never tried one,
   yet gets a second call. Rule 14 doesn't give this exception, but removing it would break rule 13.
5. **Some dashes and brackets make a number invalid,** though NOTES.md says that "dashes of any kind" and round
   brackets are ignored. "+1 415−555−0123" with minus signs (U+2212), and "+1（415）5550123" with full-width
   brackets, both give `ErrInvalidNumber`.
6. **A long grace all but removes the first countdown.** At 29.999, which is valid, one signup got two texts
   1 ms apart. And whatever the grace, a bot that asks within it beats a person who waits for zero: with 2, in
   a slowed range, the bot got the text at 28, and the person was held at 30 for another 58.
7. **A countdown can outlast its signup.** One at 3,590 showed 30, and the tap at its end gave
   `ErrSignupExpired`. A screen has to compare the wait with `ExpiresAt`.
8. **The open question in NOTES.md shows on a plain countdown too.** With a grace of 2, someone who starts over
   just after a text is shown "countdown, 32 s".

README.md's limits are as it says:
- After a crash, a canceled code verified the old number. A message's number was also given out twice, for
  two phones, so a service that keeps its codes could verify the wrong one.
- A stranger's ten signups shut a number out for a day, even for a vouched signup, when there's no reserve.
- Other spellings escape a number's limit. A number with digits added, which some networks ignore, got 20
  texts at once. "+44 07700…" and "+44 7700…" got one each, and "+39 (0)6…" lost its 0.
- After a restart on a clock 5 seconds behind, a countdown that showed 10 still had 5 left when that was up.

### What's called proved
Each of these slips, made in a copy, left all 259 claims proved and made a sentence in README.md false. The tests
caught each one. README.md now says so.
- A correction resets the times of a signup's messages, or the countdown overlooks calls. Either lets a resend
  come too soon.
- Choosing a route panics whenever it should give a wait.

README.md also said that a signup's first message is never within `FirstCountdown` of another. That's only so
of an earlier one: a first message and another signup's resend both went to one number at 30.

## 2027-01-09, of ceda548
**No bug found.** This review looked where the one above didn't, and left out the check of what's called proved.
It used the release build, through the Go package, by callers that aren't committed.

- Earlier versions, built from the history, with 1,500 random runs each. With no grace, the version from before
  the grace (fed6a9e) gave the same answers, and each opened the other's snapshots. Snapshots from before zones
  (84a3542) carried on as they would have, and those from before a number's limit (67f4032) showed the same statuses.
- Go's side of the calls: overwriting a policy, an id, a number or a snapshot once its call had returned; 20,000
  Guides at once; and Guides passed between threads that then ended, under the profiler and cgo's strict checks.
- 30 days of 1.3 million signups, with holds and refused calls. Memory stayed under 90 MB.
- A snapshot of 2.25 GB, ids that barely differ, and 300,000 codes entered in reverse order.
- Whole days of traffic over two carriers whose true delivery rates were known, with and without an outage.
- The small caller, with an entry that races a request.

Running out of memory wasn't tried.

### For the owner to decide
Each was seen, and could hurt a user. The policy is the default. Times are in seconds.

1. **After an outage, the better and cheaper carrier may never get its traffic back.** acme costs 2 cents and
   delivers 99%, and bolt costs 3 and delivers 80%. A signup starts every 2 seconds, each in its own range, and 15%
   of them can't be reached at all. People enter a code after 15, or resend once at 30. acme had 99% of first texts
   until it was down for an hour. In all 10 runs, bolt still had over 95% of them a day after acme recovered. In
   the one that I followed, 68% of first texts arrived, where 84% had.
   - The carrier in second place gets just the resends, many of them to people who'll never finish. So its rate
     stays low, and it's never idle, which is what would get it tried again.
   - It's the same with bolt at 95%, and 2% unreachable. With both at 99%, 5% unreachable and no outage, the dearer
     one ended with the traffic in 7 runs of 10. With nobody unreachable, acme was back within two hours.
   - It isn't counted as a bug only because it follows from README.md's rule for carriers. Should a resend count
     toward a rate as a first text does?
2. **If an id is used again, the small caller can verify someone else's number.** README.md says to use a new id,
   but NOTES.md calls an ended one "free again", and `Start` takes it. I got a code on my own number, and two hours
   later started the same id with another. Entering my old code cost no guess (`ErrUnknownMessage`), so I kept at
   it while the new text was requested. The other number was verified in 3,000 tries of 3,000. That needs a service
   that, like service.go, still has the old codes. A late receipt also lands on the new signup, and withdraws its call.
3. **A planned stop can lose signups, as a crash does.** The Guide goes on ordering after `Save`, and README.md
   doesn't say to stop its callers first. With 16 of them, I saved, wrote the file, closed and restored. Of 1,008
   codes that had been ordered, 256 gave `ErrUnknownSignup`.
4. **A carrier's outage can shut a number out for a day.** Every text and call was refused, and reported as failed.
   Someone who kept trying, and started over once, had used their 10 messages by 1,020. They had got nothing, and
   were held for 23 h 43 min (number limit).
5. **One resend can use up the money for a call.** Texts cost 8 cents by acme and 35 by bolt, and a call 10. The
   resend went by bolt, as it hadn't been tried. Both channels were then held for good (signup allowance).
6. **An expired code can lock a signup that has a good one.** The first code was entered five times after it had
   expired, as autofill might. The live second code then gave `ErrSignupLocked`.
7. **One wrong reading stops a clock of the service's own.** With `NewWithClock`, one call saw a time a day ahead.
   Five hours later, a new signup's countdown still showed 30, and its 10-minute code was accepted.
8. **`Restore` is slow with a long list of blocked zones.** With 200,000 ranges in use, it took 0.2 s for 250 zones
   and 5 s for 20,000. With 500,000 ranges and 50,000 zones it took 42 s, though a status took under 1 ms.

The other limits that I tried are as README.md and NOTES.md say:
- A range where everyone is vouched for and finishes still stops at 1,000 texts of 2 cents. The next person was held
  for 18 hours.
- When each code was sent again unchanged, a carrier that dropped every text got half of the first texts.
- A call that `Status` offered was refused once a late receipt said that the text was delivered.
