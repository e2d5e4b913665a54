package resend

import (
	"fmt"
	"math"
	"testing"
	"time"
)

func TestAnEarlyResendIsAnOrdinaryOne(t *testing.T) {
	f := setUpTexted(t, lenient())
	f.at(10)
	f.held("ann", Text, Countdown, 20*time.Second)
	f.at(27.999)
	f.held("ann", Text, Countdown, 2_001*time.Millisecond)
	f.at(28)
	f.equal(f.order("ann", Text).ExpiresAt, time.Unix(startSecond+628, 0))
	f.held("ann", Text, Countdown, 60*time.Second)
	f.at(85)
	f.held("ann", Text, Countdown, 3*time.Second)
	f.at(86.5)
	f.order("ann", Text)

	status := f.status("ann")
	f.equal(status.Text, &Hold{Countdown, 120 * time.Second, false})
	f.equal([]any{status.LiveMessages, status.SpentCents}, []any{[]int{0, 1, 2}, int64(6)})
}

func TestTheStatusShowsNoHoldWithinTheGrace(t *testing.T) {
	f := setUpTexted(t, lenient())
	f.at(27)
	f.equal(f.status("ann").Text, &Hold{Countdown, 3 * time.Second, false})
	for _, second := range []float64{28, 29.7} {
		f.at(second)
		f.equal(f.status("ann").Text, (*Hold)(nil))
	}
}

func TestWithNoGraceAnEarlyTapIsHeld(t *testing.T) {
	f := setUpTexted(t, oneCarrier())
	f.at(29.7)
	f.held("ann", Text, Countdown, 300*time.Millisecond)
	f.at(30)
	f.order("ann", Text)
}

func TestACallMayComeEarlyUnlessItsHoldHasNoWait(t *testing.T) {
	f := setUpTexted(t, lenient())
	f.at(40)
	f.held("ann", Voice, TextsNotStuck, 5*time.Second)
	f.at(43)
	f.order("ann", Voice)

	f = setUpTexted(t, lenient())
	f.at(5)
	f.is(f.Receipt("ann", 0, true), nil)
	f.at(43)
	f.held("ann", Voice, TextsNotStuck, 0)
}

func TestASlowedRangesMessageMayComeEarly(t *testing.T) {
	f := setUpEmpty(t, lenient())
	f.crowd(20)
	f.heldUnvouched(f.begin(10, "x", ann), Text, RangeSlowed, 20*time.Second)
	f.at(28)
	f.order("x", Text)
	f.heldUnvouched(f.begin(28, "y", "+14155550124"), Text, RangeSlowed, 60*time.Second)
}

func TestAnEarlyResendSwitchesCarrierAndNoCodeLastsLonger(t *testing.T) {
	policy := lenient()
	policy.Routes = append(policy.Routes, bolt)
	f := setUp(t, policy)
	f.equal(f.order("ann", Text).Route, acme)
	f.at(29)
	f.equal(f.order("ann", Text).Route, bolt)
	f.at(600)
	f.is(f.Enter("ann", []int{0}), ErrExpiredCode)
	f.at(628)
	f.is(f.Enter("ann", []int{1}), nil)
}

func TestARestartChangesTheGraceAtOnce(t *testing.T) {
	f := setUpTexted(t, oneCarrier())
	f.at(20)
	fresh := f.save()

	// The version before the grace saved this after the same calls.
	earlier := f.golden("graceless")

	for _, saved := range [][]byte{fresh, earlier} {
		f.at(20)
		f.restore(lenient(), saved)
		f.held("ann", Text, Countdown, 10*time.Second)
		f.at(28)
		f.order("ann", Text)
	}

	f = setUpTexted(t, lenient())
	f.at(20)
	f.restart(oneCarrier())
	f.at(28)
	f.held("ann", Text, Countdown, 2*time.Second)
}

func TestWhichGracesAreValid(t *testing.T) {
	f, policy := &fixture{t: t}, oneCarrier()
	for _, policy.Grace = range []time.Duration{-time.Millisecond, -time.Nanosecond, 30 * time.Second} {
		_, err := New(policy)
		f.is(err, ErrInvalidPolicy)
	}

	for _, policy.Grace = range []time.Duration{0, 29_999 * time.Millisecond} {
		setUp(t, policy)
	}
}

func TestAWaitThatTheGraceMakesTooLongForADurationIsTheLongest(t *testing.T) {
	policy := lenient()
	policy.RangeWindow, policy.MessagesPerNumber = math.MaxInt64, 1
	setUpTexted(t, policy).held("ann", Text, NumberLimit, math.MaxInt64)
}

func TestRacingEarlyTapsGetOneMessage(t *testing.T) {
	policy := lenient()
	policy.Grace = policy.FirstCountdown - time.Microsecond
	f := setUpEmpty(t, policy)
	for i := range 20 {
		f.begin(0, fmt.Sprint(i), ann)
	}

	// One signup gets the number's first message, and then only that one may have another early.
	for range 2 {
		f.equal(together(200, func(i int) error {
			_, err := f.Request(fmt.Sprint(i%20), Text)
			return err
		}), 1)
		f.wait(time.Microsecond)
	}
}
