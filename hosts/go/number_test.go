package resend

import (
	"fmt"
	"testing"
	"time"
)

func TestAFirstMessageWaitsForOtherSignups(t *testing.T) {
	f := setUp(t, usual())
	f.is(f.Start("b", ann), nil)
	f.is(f.Start("c", "+14155550124"), nil)
	f.order("ann", Text)

	f.wait(10 * time.Second)
	f.held("b", Text, Countdown, 20*time.Second)
	f.order("c", Text)
	f.is(f.ChangeNumber("c", ann), nil)
	f.held("c", Text, Countdown, 20*time.Second)

	f.wait(5 * time.Second)
	f.is(f.Receipt("ann", 0, false), nil)
	f.equal(f.order("ann", Text).Route, bolt)
	f.held("b", Text, Countdown, 30*time.Second)
	f.restart(usual())
	f.equal(f.status("b").Text, &Hold{Countdown, 30 * time.Second, false})

	f.wait(30 * time.Second)
	f.order("b", Text)
}

// setUpAtLimit has signups "1" to "10" each get a text to Ann's number, 30 seconds apart. The first
// is verified and the last one's text fails. It's then second 300, and "11" has just started.
func setUpAtLimit(t *testing.T) *fixture {
	f := setUpEmpty(t, usual())
	start := f.now
	for i := range 10 {
		f.now = start.Add(time.Duration(i) * 30 * time.Second)
		f.is(f.Start(fmt.Sprint(i+1), ann), nil)
		f.order(fmt.Sprint(i+1), Text)
	}
	f.wait(10 * time.Second)
	f.is(f.Enter("1", []int{0}), nil)
	f.is(f.Receipt("10", 0, false), nil)
	f.wait(20 * time.Second)
	f.is(f.Start("11", ann), nil)
	return f
}

func TestANumberIsHeldUntilItHasRoom(t *testing.T) {
	f := setUpAtLimit(t)
	f.held("11", Text, NumberLimit, 86_100*time.Second)
	f.held("10", Voice, NumberLimit, 86_100*time.Second)
	f.equal(f.status("11").Text, &Hold{"number limit", 86_100 * time.Second, false})
	f.equal(f.status("10").Voice, &Hold{"number limit", 86_100 * time.Second, false})

	f.wait(86_099 * time.Second)
	f.is(f.Start("12", ann), nil)
	f.held("12", Text, NumberLimit, time.Second)
	f.wait(time.Second)
	f.order("12", Text)
}

func TestANumbersLimitSpansRestarts(t *testing.T) {
	f, policy := setUpAtLimit(t), usual()
	f.restart(policy)
	f.held("11", Text, NumberLimit, 86_100*time.Second)

	policy.MessagesPerNumber = 9
	f.restart(policy)
	f.held("11", Text, NumberLimit, 86_130*time.Second)

	policy.MessagesPerNumber = 11
	f.restart(policy)
	f.order("11", Text)

	saved := f.save()
	policy.MessagesPerNumber = 0
	_, err := RestoreWithClock(policy, saved, f.clock)
	f.is(err, ErrInvalidPolicy)
}

func TestRacingSignupsShareANumbersCountdownAndLimit(t *testing.T) {
	f := setUpEmpty(t, usual())
	for round, want := range []int{1, 1, 1, 1, 1, 1, 1, 1, 1, 1, 0, 0} {
		f.equal(together(20, func(i int) error {
			return f.startAndRequest(fmt.Sprint(round, " ", i), ann)
		}), want)
		f.wait(30 * time.Second)
	}
}
