# resend

People give up on a signup when its confirmation code never comes, and every text message costs money.
This library decides how and when to send a code again. It picks the carrier whose codes people have been
entering, sets the resend countdown, and offers a call when texts seem stuck. It follows a corrected
number, keeps spending within your budgets, and slows down for numbers that use up messages without
finishing a signup. It's written in Stet, for a service in Go.

Your service makes and compares the codes, and talks to the carriers. It reports what happens to a
`Guide`, and sends only what the Guide orders. The Guide never sees a code. Read its
[limits](#limits) before you use it.

## Build it and try it
You need Stet, Go 1.24 or later, and a C compiler. From the top of this repository, these commands build the
library, run a short demonstration, and run the Go tests.

    stet release resend.stet --lib c -o hosts/go/lib
    cd hosts/go
    go run ./cmd/demo
    go test ./...

The program below takes one signup from its first text to an accepted code. Save it as main.go in a new
folder, and run it there, with PATH replaced by the path to this repository.

    go mod init example
    go mod edit -require resend@v0.0.0 -replace resend=PATH/hosts/go
    go run .

```go
package main

import (
	"crypto/rand"
	"errors"
	"fmt"
	"log"

	"resend"
)

func main() {
	policy := resend.DefaultPolicy()
	policy.Routes = []resend.Route{
		{Carrier: "acme", Channel: resend.Text, Prefix: "+", PriceCents: 2},
		{Carrier: "bolt", Channel: resend.Text, Prefix: "+44", PriceCents: 3},
	}
	guide, err := resend.New(policy)
	if err != nil {
		log.Fatal(err)
	}
	defer guide.Close()

	id := rand.Text() // Never use an id twice.
	if err := guide.Start(id, "+44 7700 900123"); err != nil {
		log.Fatal(err)
	}
	order, err := guide.Request(id, resend.Text)
	if err != nil {
		log.Fatal(err)
	}
	// Make a code, keep it under order.Message, and send it.
	fmt.Println(order.Route.Carrier, order.To) // acme +447700900123

	// It's too soon for another text, so the Guide answers with a hold, which says why and for how long.
	var hold *resend.Hold
	if _, err := guide.Request(id, resend.Text); errors.As(err, &hold) {
		fmt.Println(hold.Reason) // countdown
	}

	// Pass the messages whose code equals what was typed. Only nil means verified.
	fmt.Println(guide.Enter(id, nil))                  // resend: wrong code
	fmt.Println(guide.Enter(id, []int{order.Message})) // <nil>
}
```

It prints:

    acme +447700900123
    countdown
    resend: wrong code
    <nil>

[service.go](hosts/go/cmd/demo/service.go) is a small caller to start from, which also makes and compares
the codes.

## The words used here
- A **signup** is one person's attempt to verify a number, and a **message** is a text or a call that
  carries a code.
- A **route** is one carrier's price for reaching some numbers by one **channel**, which is text or voice.
- An **order** tells you to send a message now. A **hold** is the other answer to a request. It says why
  nothing may be sent yet, and how long to wait if waiting would help.
- A **range** is all the numbers that begin with the same 7 digits. A **zone** is a group of ranges that you
  name by a prefix, such as a country's.
- An **allowance** is the most that a signup, a range or a zone may cost, in whole cents. For a range or a
  zone, it applies to every **window**, which is any stretch of 24 hours.
- You **vouch** for a signup to say that a real person is behind it, say after a CAPTCHA. A **reserve** is the
  part of a limit that only vouched signups may use.
- The **grace** is how long before the end of a wait a request is still granted.
- A **snapshot** is what the Guide remembers, as bytes that you keep across a restart.

The 7 digits, the 24 hours and the other settings on this page are the defaults in
[`Policy`](hosts/go/types.go).

## The calls
| Call | When to make it |
|-|-|
| `Start` | Someone gives a number. Use a new id for each signup, such as a random one. |
| `Request` | They want a text or a call. You get an `Order` to send, or a `*Hold` as the error. |
| `Vouch` | They've shown that they're real. Ask them to when a hold has `VouchingHelps`. |
| `Receipt` | A carrier says that a message was delivered, or wasn't. |
| `ChangeNumber` | They correct the number. |
| `Enter` | They type a code, right or wrong. |
| `Status` | You draw the screen, with its countdowns, any offer of a call, and the guesses left. Read a verified number here, within a minute of the entry. |
| `ZoneReport` | You want to see what counts against each zone now. |
| `Save` | You want a snapshot in case of a crash. The Guide keeps running, and the snapshot misses whatever comes after. |
| `SaveAndClose`, `Restore` | The service stops and starts. |

A Guide is safe for many goroutines.

### Stopping and starting
To stop, call `SaveAndClose`, and not `Save` and then `Close`. Each call that races it is either wholly in the
snapshot, or returns `ErrClosed` and changes nothing, so it can be tried again after the restart.

```go
saved, err := guide.SaveAndClose()
if err != nil {
	return err // It hasn't closed the Guide.
}
// This is the only copy. Write it to a new file, sync that, and rename it over the last one.
return store(saved)
```

The snapshot has no codes. So let your handlers finish sending what was ordered, and then save your codes too.

`Restore` takes a clock that's up to 5 seconds behind the snapshot. The Guide's time, and so each
countdown, then stands still until the clock catches up. If it refuses, don't just fall back on `New`,
which refills every allowance. It gives the first of these that applies:

| Error | Cause |
|-|-|
| `ErrInvalidPolicy` | The policy is invalid in itself. |
| `ErrInvalidSnapshot` | The snapshot is damaged. Only this one calls for another snapshot. |
| `ErrInvalidPolicy` | The snapshot has other `RangeDigits` or another `RangeWindow`. |
| `ErrClockBehind` | The clock is further behind. The text says by how much. |

## How it decides
- **Carrier.** Of the routes that it can afford, the Guide takes the one that this signup has tried least on
  this number, then the one with the best completion rate, and then the cheapest. The rate is the share of a
  route's messages in the last hour whose code was entered. Only a signup's first text to a number, and its
  first call to it, count toward a rate.
- **Countdown.** A resend waits 30 seconds, and the wait doubles with each message, up to 5 minutes. If the
  last message failed, a route that hasn't been tried can be used at once.
- **Grace.** It's 0, unless you set one that's shorter than the first countdown. A request is granted if it
  comes no more than the grace before the end of the wait that was shown, and `Status` then shows no hold.
  A resend countdown, the wait for a call and a slowed range's gap are shown in full, and may be cut short.
  Allowances, reserves and the two rules for numbers never give way, so their waits are shown longer by the
  grace. An early message is an ordinary one, timed from when it's ordered. `Restore` takes a changed grace
  at once.
- **Numbers.** Over all signups and both channels, a number gets at most 10 messages in any 24 hours, and
  a signup's first message to it waits until 30 seconds after its last. No failure, correction,
  verification or restart lifts either rule. A limit that's changed at `Restore` applies at once.
- **Calls.** A call is offered when a text has failed or has had no receipt for 45 seconds, after two
  texts, or if the number can't be texted. So vouching takes a call away if it makes a text affordable.
- **Ranges.** In 24 hours a range gets 20 messages at full speed, and 4 more for each finished signup. Then
  it's slowed, and the gap between its messages grows by 30 seconds with each, up to 30 minutes.
- **Codes.** A code lasts 10 minutes. A signup lasts an hour, or until its last code expires. It's locked for
  good by its fifth wrong guess, and an expired or canceled code counts as one.
- **Allowances.** A signup has 50 cents, and a range has 2,000 cents in any 24 hours.
- **Zones.** There are none, unless you list some, each with a prefix and an allowance for any 24 hours. A
  number is in the zone with its longest matching prefix, and no other, so "+" is the rest of the world.
  A number in no zone has no such limit, and an allowance of 0 blocks a zone. `Restore` takes new or changed
  zones at once, and counts what was spent within the window toward the zone that its number is now in.
- **Vouching.** A vouched signup doesn't wait for a slowed range, and may use the reserves. Every other
  rule applies to it. That lasts until its number changes, and survives a restart.
- **Reserves.** You can keep some cents of each zone, some cents of every range, and some of every number's
  messages for vouched signups. Each is 0 by default. For any other signup, a limit is smaller by its reserve,
  and everyone's messages count toward that smaller limit.

For example, this gives +998 a small budget of its own, and keeps part of every limit for vouched signups.

```go
policy.Zones = []resend.Zone{
	{Prefix: "+998", AllowanceCents: 500, ReserveCents: 100},
	{Prefix: "+", AllowanceCents: 50_000, ReserveCents: 5_000},
}
policy.RangeReserveCents, policy.NumberReserve = 200, 2
```

## Limits
### What your service has to do
- **If you use an id again, an old code can verify someone else's number.** `Start` only refuses an id that
  it still remembers, and each signup numbers its messages from 0. So an old code that you've kept passes for
  the new signup's message in the same position, and is accepted if that one is live. Until there is one, it
  gives `ErrUnknownMessage` and costs no guess, so it can be tried until it works. A late receipt marks the
  new signup's message too, which can withdraw the offer of a call or skip a countdown. service.go makes a
  random id for each signup.
- **The service makes a new code for each message.** If it sends one again, the Guide has to guess which
  carrier got it there, and a slow one can lose its credit to a resend that never came. A code
  that's kept after a correction is refused.
- **The service puts numbers in standard form,** as no country's numbering plan is known here.
  "+44 07700…" and "+44 7700…" are two numbers in two ranges, each with its own limit and allowance. "(0)"
  is always dropped, even where a country needs it, as in "+39 (0)6…".
- **A number's digits and its plus sign must be the plain ones,** `0` to `9` and `+`. Full-width ones, and
  those of other scripts, give `ErrInvalidNumber`. Any dash or minus sign is ignored, and full-width round
  brackets are read as plain ones.

### Restarts and clocks
- **The service is one process, and a crash loses everything since the last `Save`.** Two Guides would
  each have their own allowances. A crash forgets later messages, spending, guesses and corrections, so an
  old number and its canceled code can come back. Drop the codes that you hold then, and always take a
  verified number from `Status`.
- **A clock that's far ahead refills the allowances,** at a restart or even for one reading. Once the clock is
  right again, the Guide's time stands still until it catches up, and a snapshot that was saved meanwhile
  gives `ErrClockBehind`.
- **A countdown goes by the Guide's time.** After a restart on a clock that's behind, it really lasts up to 5
  seconds longer than it shows.
- **A version from before zones can't read what's saved now,** and calls it invalid. Keep an
  older snapshot if you may roll back.
- **`Restore` is slow with very many zones.** It takes about 5 seconds with 20,000 zones and 200,000 ranges.

### Where an honest person can be held up
- **A failed message is charged, and uses up its number's limit.** It's counted when it's ordered, and nothing is
  refunded. So a carrier's outage can shut a number out for a day.
- **Someone can be left with no text and no call.** Where calls are cheaper, a full zone can hold both a text
  and a call that would fit, since a text has to come first. And a resend by a dear carrier can take the money
  that would have paid for a call.
- **An expired code, entered five times, locks a signup,** even one that has a live code.
- **A countdown can outlast its signup,** so compare the wait with the status's `ExpiresAt`.

### What bots and strangers can do
- **A slowed range's next message goes to whoever asks first,** so bots can shut out of it anyone who
  isn't vouched for.
- **A stranger can use up your number's messages.** `NumberReserve` keeps some from a stranger who isn't
  vouched for, but a vouched one can still use them all. So it is with the other reserves, which are only as
  safe as your CAPTCHA.
- **Any grace favors bots,** which ask within it while a person waits for zero. A long grace all but removes
  the first countdown.
- **A number with digits added escapes the number's limit,** though some networks ignore those digits. It still
  counts toward its range.

### What the spending rules leave out
- **A range is its leading digits, over a sliding window.** Every range has the same allowance.
- **The cheaper carrier doesn't always win.** Of two that deliver equally well, the dearer may hold the traffic
  for hours.

## What's proved
The compiler proves these for every sequence of calls on the Stet library. Times are by the Guide's clock,
which is the latest time that it has been given.

### The three main promises
1. **Resending never invalidates an unexpired code, or resets the count of wrong guesses.** A code works for
   its whole lifetime, unless its own signup is verified, is locked or has its number changed. But an entry
   that also matches a canceled code is refused. Until a signup has expired, only an entry changes its count
   of wrong guesses, and never downward.
2. **Changing the number cancels every code that was sent to the old one.** An open signup's number can always
   be changed, and nothing revives a canceled code. An entry is accepted only for an unexpired, uncanceled
   code that went to the present number, in a signup that has guesses left.
3. **Spending never exceeds the allowance for a signup or a range.** Every order is charged in full to both. For
   a range, that holds in any window, even one that spans restarts. If a restart lowers the range's allowance,
   no order takes a window past the new one.

### The other limits
- **No order takes a zone past the allowance that's then in force,** in any window, even one that spans
  restarts. An order is charged in full to the zone with its number's longest matching prefix, and to no other.
- **What counts against a zone is just what its numbers have cost within the window,** even if a restart changed
  the zones. `ZoneReport` gives that for each zone, in the policy's order and up to the largest `int64`. It
  changes nothing but the time.
- **No order takes a number past the limit that's then in force.** Every order counts against its number for a
  whole window, whatever happens next, and a restart keeps the count.
- **A signup that isn't vouched for takes nothing from a reserve.** A vouched one may use the reserves of its
  number, its range and its zone, and doesn't wait for a slowed range.

### When a message may be sent
- **A wait is as long as it says.** When `Request` or `Status` shows one, a request is granted from one grace
  before it ends, and no sooner. If `Status` shows no hold, a request is granted, and if it shows a hold with no
  wait, time won't help. All that assumes that the signup hasn't expired, and that the Guide got no other call
  meanwhile.
- **A hold says truly whether vouching helps.** It says so just when vouching at that moment would get the
  request granted, or a shorter wait, or a wait where there was none.
- **A resend waits at least `FirstCountdown`, less the grace,** after the message that's found to be the signup's
  last to that number, unless that one failed. Finding that message, and keeping its time and receipt through
  a correction, are only tested.
- **A signup's first message to a number comes at least `FirstCountdown` after that number's last one,** unless
  a restart lengthened the countdown when that one was already forgotten. Another signup's resend may follow
  at once.
- **A signup's first message to a number is a text,** if the number can be texted and `TextsBeforeCall` isn't 0.
  If it had to be a call, more calls may follow with no text.

### A signup's state
- **No wrong guess is free.** In an open signup, each entry is accepted or adds one wrong guess, unless you name
  a message that doesn't exist. Only the last allowed guess locks a signup, and only an accepted code verifies it.
- **Only `Vouch` makes a signup vouched for.** It takes any open signup and no other, and that lasts until the
  signup expires or its number changes.
- **`Status` shows the signup as it is,** with its state, number, vouching, end, guesses left, spending and live codes.
- **A verified number can be read for at least a minute.** A verified signup is kept, with its number and its end,
  until a minute past that end.

### Carriers
- **An order goes to the signup's number, by the channel that was asked for.** Its route is in the policy, and is
  that carrier's longest matching prefix.
- **A receipt marks the message that it names and no other,** and a delivery outweighs a failure.
- **A resend by the same channel never counts toward a carrier's rate,** unless an earlier version counted it.
  That first messages do count, and what the rate then is, are only tested.
- **An entry only credits a route that carried its code,** in a message that was counted. A failed message is
  credited only if all that carried the code failed.

### Restarts and panics
- **`Restore` takes what `Save` returned,** given a valid policy with the same ranges and window, and a clock
  that's at most 5 seconds behind. Every signup is then as it was, with its spending, wrong guesses, vouching
  and canceled codes. Every range's spending still counts, and time hasn't gone back.
- **A good snapshot is never called damaged.** If it's refused, the error blames the policy if that's at fault,
  or else the clock.
- **A snapshot with a single changed byte is always refused,** and is called damaged if the policy is valid.
- **The library's own code never indexes out of range or overflows,** except for the running total named below.

### Where the proofs stop
They take your word for which codes an entry matches. They say nothing of what happened after the snapshot that
you restore, and can't tell if it's an old one. The checksum catches accidents and not forgery. What they say
of holds leaves out a grace of many thousands of years, which Go can't give.

Two things are checked as the library runs. The running total of a range's or a zone's spending mustn't
overflow, and a hold with a wait must have a route to wait for. If either check failed, or memory ran out, the
Guide would lose its state and return `ErrBroken` from then on.

## What's only tested
- Tests check which carrier is chosen, what its completion rate is, how long a countdown should be, and when a
  range is slowed and by how much. Long random runs with many policies compare these decisions with a
  [plain model](tests/model.tests).
- They check how a number is read, which policies are valid, and the reason for a hold or for any error but
  `Restore`'s.
- They check that what's over is forgotten, that an earlier version's snapshot opens, that one with more than
  one damaged byte is refused, and that no call panics for a reason that the proofs leave out.
- All the Go code is only tested. That includes that each setting arrives, the real clock, calls that race, that
  `SaveAndClose` loses nothing, and that the small caller takes no earlier signup's code.

## Speed and memory
After two hours at a million signups an hour, a signup took about 10 µs and the Guide held 1.7 GB. One
call a minute took up to 120 ms to forget old signups, and `Save` took 2 seconds. Each number is kept, and
saved, for a whole window, at about 300 bytes of memory. So after a day at 100,000 an hour, the Guide held
about 1 GB, and `Save` took 2 seconds. In the last of 250 zones, full with a million messages, a held request
took 2 µs.

## Changing the library
[resend.stet](resend.stet) has the calls, each with the claims that are proved of it, and names the module's
other parts. [laws.stet](laws.stet) has the claims about several calls, and core/ has the ledger and the other
pieces that the Guide is made of. [NOTES.md](NOTES.md) lists the rules that must always hold, and the finer
ones that this page leaves out. To check a change, run `stet prove --thorough`, and then
`stet test --thorough --scripts`, which runs the Go tests too.
