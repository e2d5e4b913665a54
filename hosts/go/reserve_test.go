package resend

import (
	"fmt"
	"testing"
	"time"
)

func TestOnlyVouchedSignupsUseAReserveOfCents(t *testing.T) {
	reserved := Zone{"+998", 8, 4}
	inOneRange := func(n int) string { return fmt.Sprintf("+99890000%04d", n) }
	withRangeReserve := func(policy Policy) Policy {
		policy.RangeAllowanceCents, policy.RangeReserveCents = 8, 4
		return policy
	}

	for _, c := range []struct {
		policy Policy
		number func(n int) string
		reason Reason
	}{
		{zoned(reserved), uzbek, ZoneAllowance},
		{withRangeReserve(zoned(reserved)), inOneRange, RangeAllowance},
		{withRangeReserve(oneCarrier()), inOneRange, RangeAllowance},
	} {
		f := setUpEmpty(t, c.policy)
		f.order(f.begin(0, "a", c.number(0)), Text)
		f.order(f.begin(10, "b", c.number(1)), Text)

		f.heldUnvouched(f.begin(20, "c", c.number(2)), Text, c.reason, 86_380*time.Second)
		f.order(f.vouch("c"), Text)
		f.heldUnvouched(f.begin(40, "d", c.number(3)), Text, c.reason, 86_370*time.Second)
		f.order(f.vouch("d"), Text)
		f.heldUnvouched(f.begin(60, "e", c.number(4)), Text, c.reason, 86_360*time.Second)
		f.held(f.vouch("e"), Text, c.reason, 86_340*time.Second)
	}
}

func TestOnlyVouchedSignupsUseANumbersReserve(t *testing.T) {
	policy := oneCarrier()
	policy.NumberReserve = 2
	f := setUpEmpty(t, policy)
	for i := range 8 {
		f.order(f.begin(float64(30*i), fmt.Sprint(i+1), ann), Text)
	}

	f.heldUnvouched(f.begin(220, "9", ann), Text, NumberLimit, 86_180*time.Second)
	f.held(f.vouch("9"), Text, Countdown, 20*time.Second)
	f.at(240)
	f.order("9", Text)
	f.order(f.vouch(f.begin(270, "10", ann)), Text)
	f.held(f.vouch(f.begin(300, "11", ann)), Text, NumberLimit, 86_100*time.Second)
}

func TestWhichReservesAreValid(t *testing.T) {
	for i, c := range []struct {
		set  func(p *Policy)
		want error
	}{
		{func(p *Policy) { p.Zones = []Zone{{"+44", 4, 5}} }, ErrInvalidPolicy},
		{func(p *Policy) { p.Zones = []Zone{{"+44", 4, -1}} }, ErrInvalidPolicy},
		{func(p *Policy) { p.RangeReserveCents = 2_001 }, ErrInvalidPolicy},
		{func(p *Policy) { p.RangeReserveCents = -1 }, ErrInvalidPolicy},
		{func(p *Policy) { p.NumberReserve = 10 }, ErrInvalidPolicy},
		{func(p *Policy) { p.NumberReserve = -1 }, ErrInvalidPolicy},
		{func(p *Policy) { p.Zones = []Zone{{"+44", 4, 4}} }, nil},
		{func(p *Policy) { p.RangeReserveCents = 2_000 }, nil},
		{func(p *Policy) { p.NumberReserve = 9 }, nil},
		{func(p *Policy) { p.RangeAllowanceCents = 0 }, nil},
		{func(p *Policy) { p.RangeDigits = 15 }, nil},
	} {
		t.Run(fmt.Sprint(i), func(t *testing.T) {
			f, policy := &fixture{t: t}, oneCarrier()
			c.set(&policy)
			guide, err := New(policy)
			f.is(err, c.want)
			if err == nil {
				guide.Close()
			}
		})
	}
}

func TestRacingSignupsLeaveAZonesReserveToThoseVouchedFor(t *testing.T) {
	reserved := Zone{"+998", 31, 10}
	f := setUpEmpty(t, zoned(reserved))
	f.equal(together(200, func(i int) error {
		return f.startAndRequest(fmt.Sprint(i), uzbek(i))
	}), 10)

	f.equal(together(200, func(i int) error {
		return f.vouchAndRequest(fmt.Sprint(i))
	}), 5)

	report, err := f.ZoneReport()
	f.is(err, nil)
	f.equal(report, []ZoneSpending{{reserved, 30}})
}
