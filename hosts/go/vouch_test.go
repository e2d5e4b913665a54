package resend

import (
	"fmt"
	"testing"
	"time"
)

func TestAVouchedSignupSkipsASlowedRangeUntilItsNumberChanges(t *testing.T) {
	f := setUpEmpty(t, oneCarrier())
	f.crowd(20)
	f.heldUnvouched(f.begin(10, "x", ann), Text, RangeSlowed, 20*time.Second)
	f.order(f.vouch("x"), Text)
	f.heldUnvouched(f.begin(10, "y", "+14155550124"), Text, RangeSlowed, 60*time.Second)

	f.at(20)
	f.restart(oneCarrier())
	status := f.status("x")
	f.equal([]any{status.Vouched, status.Text}, []any{true, &Hold{Countdown, 20 * time.Second, false}})
	f.is(f.ChangeNumber("x", ann), nil)
	f.equal(f.status("x"), status)

	for _, number := range []string{"+14155550125", ann} {
		f.is(f.ChangeNumber("x", number), nil)
		f.equal(f.status("x").Vouched, false)
		f.heldUnvouched("x", Text, RangeSlowed, 50*time.Second)
	}
}

func TestOnlyAnOpenSignupCanBeVouchedFor(t *testing.T) {
	f := setUp(t, oneCarrier())
	f.is(f.Vouch("nobody"), ErrUnknownSignup)
	f.is(f.Vouch("\xff"), ErrInvalidArgument)

	f.order(f.begin(0, "verified", bob), Text)
	f.is(f.Enter("verified", []int{0}), nil)
	f.is(f.Vouch("verified"), ErrSignupVerified)

	f.begin(0, "locked", bob)
	for range 5 {
		f.is(f.Enter("locked", nil), ErrWrongCode)
	}
	f.at(3_599)
	f.is(f.Vouch("locked"), ErrSignupLocked)

	f.at(3_600)
	f.is(f.Vouch("ann"), ErrSignupExpired)
	f.equal(f.status("ann").Vouched, false)
}

func TestRacingVouchedSignupsShareOneAllowance(t *testing.T) {
	policy := oneCarrier()
	policy.RangeAllowanceCents = 101
	f := setUpEmpty(t, policy)
	f.equal(together(200, func(i int) error {
		id := fmt.Sprint(i)
		if err := f.Start(id, fmt.Sprintf("+1415555%04d", i)); err != nil {
			return err
		}
		return f.vouchAndRequest(id)
	}), 50)
}
