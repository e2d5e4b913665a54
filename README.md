# resend

Decides how and when to send a signup code again. It picks a carrier by recent completion rates, sets
the resend countdown, offers a call when texts seem stuck, follows corrected numbers, and slows down
number ranges where nobody finishes. It's written in Stet, for a service in Go.

Your service makes and compares the codes, and talks to the carriers. It reports what happens to a
`Guide`, and sends only what the Guide orders. The Guide never sees a code.

## Build it and try it
You need Stet, Go 1.24 or later, and a C compiler.

    stet release resend.stet --lib c -o hosts/go/lib
    cd hosts/go
    go run ./cmd/demo
    go test ./...

[service.go](hosts/go/cmd/demo/service.go) is a small caller to start from. To use the package from
your own module, run `go mod edit -require resend@v0.0.0 -replace resend=PATH/hosts/go`.

```go
package main

import (
	"errors"
	"fmt"
	"log"

	"resend"
)

func main() {
	policy := resend.DefaultPolicy()
	policy.Routes = []resend.Route{
		{Carrier: "acme", Channel: resend.Text, Prefix: "+", PriceCents: 2},
		{Carrier: "bolt", Channel: resend.Text, Prefix: "+44", PriceCents: 3},
	}
	guide, err := resend.New(policy)
	if err != nil {
		log.Fatal(err)
	}
	defer guide.Close()

	if err := guide.Start("signup-1", "+44 7700 900123"); err != nil {
		log.Fatal(err)
	}
	order, err := guide.Request("signup-1", resend.Text)
	if err != nil {
		log.Fatal(err)
	}
	// Make a code, keep it under order.Message, and send it.
	fmt.Println(order.Route.Carrier, order.To) // acme +447700900123

	var hold *resend.Hold
	if _, err := guide.Request("signup-1", resend.Text); errors.As(err, &hold) {
		fmt.Println(hold.Reason) // countdown, and hold.Wait says for how long
	}

	// Pass the messages whose code equals what was typed. Only nil means verified.
	fmt.Println(guide.Enter("signup-1", nil))                  // resend: wrong code
	fmt.Println(guide.Enter("signup-1", []int{order.Message})) // <nil>
}
```

| Call | When |
|-|-|
| `Start` | Someone gives a number. Use a new id for each signup. |
| `Request` | They want a text or a call. You get an `Order` to send, or a `*Hold` that says why not and for how long. |
| `Receipt` | A carrier says that a message was delivered, or wasn't. |
| `ChangeNumber` | They correct the number. |
| `Enter` | They type a code, right or wrong. |
| `Status` | You draw the screen: countdowns, whether to offer a call, and guesses left. |
| `Save`, `Restore` | The service stops and starts. |

A Guide is safe for many goroutines. It lives in one process's memory, so send all signups to the
same one. After a crash it knows only what was last saved, including what was spent and guessed.

## How it decides
The numbers here are the defaults in [`Policy`](hosts/go/types.go).

- **Carrier.** Of those that it can afford, it takes the one that this signup has tried least on this
  number, then the best completion rate over the last hour, then the cheapest.
- **Countdown.** 30 seconds, doubling up to 5 minutes. If the last message failed, a route that hasn't
  been tried can be used at once.
- **Calls.** One is offered when a text has failed or has had no receipt for 45 seconds, after two
  texts, or if the number can't be texted.
- **Ranges.** A range is the numbers with the same first 7 digits. In 24 hours it gets 20 messages at
  full speed, and 4 more for each finished signup. Then the gap between its messages grows by 30
  seconds with each, up to 30 minutes.
- **Limits.** A signup has 50 cents, 5 wrong guesses and an hour. A range has 2,000 cents in any 24
  hours. A code lasts 10 minutes.

## What's proved
These hold for every sequence of calls on one Guide.
- A request, a receipt or another signup's start never stops an unexpired code from working. A new
  code works for its whole lifetime, unless the number is changed or the signup is verified or locked.
- A request leaves the count of wrong guesses as it was. Each rejected code adds one, and no call
  lowers the count before the signup has expired.
- Changing the number cancels every code so far, and nothing revives one. An entry is accepted only for
  an unexpired, uncanceled code that went to the present number, in a signup that has guesses left.
- Every order is charged in full to its signup and its range. A signup never costs more than its
  allowance, and nor does a range, in any window of time.
- The library can't panic, except at the checks named below.

**Only tested:** reading a number and naming its range; that a request is granted when it should be;
the choice of carrier, countdowns, calls and slowing; what `Status` shows; that the rules carry across
`Save` and `Restore`; and all the Go code, including calls that race. Long random runs compare the
decisions with a [plain model](tests/model.tests).

**Checked at run time:** that one running total doesn't overflow, and that the policy gives a
slowed range a valid gap. If either check failed, or memory ran out, the Guide would lose its state
and return `ErrBroken` from then on.

At a million signups an hour, a signup took about 7 µs and the Guide held 1.2 GB. One call a minute
took up to 80 ms to forget old signups, and `Save` took a second.
