package resend

import (
	"fmt"
	"testing"
	"time"
)

func TestAZoneIsHeldUntilItHasRoom(t *testing.T) {
	f := setUpEmpty(t, zoned(zone("+998", 6), zone("+", 4)))
	f.threeUzbeks()
	f.at(30)
	f.is(f.Enter("a", []int{0}), nil)
	f.is(f.Receipt("b", 0, false), nil)
	f.held(f.begin(30, "d", uzbek(3)), Text, "zone allowance", 86_370*time.Second)
	f.order(f.begin(30, "bob", bob), Text)
	report, err := f.ZoneReport()
	f.is(err, nil)
	f.equal(report, []ZoneSpending{{zone("+998", 6), 6}, {zone("+", 4), 2}})

	f.held(f.begin(86_399, "e", uzbek(4)), Text, ZoneAllowance, time.Second)
	f.at(86_400)
	f.order("e", Text)
}

func TestAZoneWithNoAllowanceIsBlocked(t *testing.T) {
	f := setUpEmpty(t, zoned(zone("+1", 100), zone("+1876", 0)))
	f.begin(0, "a", "+18765550123")
	f.held("a", Text, ZoneAllowance, 0)
	f.held("a", Voice, ZoneAllowance, 0)
	f.vouch("a")
	f.held("a", Text, ZoneAllowance, 0)
	f.held("a", Voice, ZoneAllowance, 0)

	f.is(f.ChangeNumber("a", ann), nil)
	f.order("a", Text)
	f.order(f.begin(0, "bob", bob), Text)
	f.reports(2, 0)
}

func TestARouteThatFitsTheZoneIsUsed(t *testing.T) {
	policy := zoned(zone("+", 4))
	policy.Routes = append(policy.Routes, bolt)
	f := setUp(t, policy)
	f.equal(f.order("ann", Text).Route, acme)
	f.at(30)
	f.equal(f.order("ann", Text).Route, acme)
	f.at(90)
	f.held("ann", Text, ZoneAllowance, 86_310*time.Second)
	f.held("ann", Voice, ZoneAllowance, 0)
}

func TestANewZoneCountsWhatWasSpent(t *testing.T) {
	f := setUpEmpty(t, oneCarrier())
	f.threeUzbeks()
	f.order(f.begin(30, "d", bob), Text)
	fresh := f.save()

	// The version before zones saved this after the same calls, which began at second 0 of 1970.
	earlier := f.golden("unzoned")

	for start, saved := range map[int64][]byte{startSecond: fresh, 0: earlier} {
		f.now = time.Unix(start+40, 0)
		restore := func(zones ...Zone) {
			f.restore(zoned(zones...), saved)
			f.is(f.Start("ann", ann), nil)
			for _, id := range []string{"a", "b", "c", "d", "ann"} {
				f.equal(f.status(id).Vouched, false)
			}
		}

		restore(zone("+", 8))
		f.reports(8)
		f.held("ann", Text, ZoneAllowance, 86_360*time.Second)

		restore(zone("+", 8), zone("+998", 4))
		f.reports(2, 6)
		f.order("ann", Text)
		f.is(f.Start("e", uzbek(4)), nil)
		f.held("e", Text, ZoneAllowance, 86_370*time.Second)
	}
}

func TestARestartWithoutAZoneRefillsNothing(t *testing.T) {
	policy := zoned(zone("+998", 6))
	f := setUpEmpty(t, policy)
	f.threeUzbeks()
	f.restart(oneCarrier())
	f.reports()
	f.order(f.begin(30, "d", uzbek(3)), Text)
	f.restart(policy)
	f.reports(8)
	f.held(f.begin(30, "e", uzbek(4)), Text, ZoneAllowance, 86_380*time.Second)
}

func TestWhichZonesAreValid(t *testing.T) {
	f := &fixture{t: t}
	for _, zones := range [][]Zone{
		{zone("998", 4)}, {zone("+99890123", 4)}, {zone("+44", 4), zone("+44", 6)}, {zone("+44", -1)},
		{zone("", 4)}, {zone("+\xff", 4)},
	} {
		_, err := New(zoned(zones...))
		f.is(err, ErrInvalidPolicy)
	}

	setUp(t, zoned(zone("+9989012", 4)))
	policy := zoned(zone("+998901234567890", 4))
	policy.RangeDigits = 15
	setUp(t, policy)
}

func TestRacingSignupsShareOneZone(t *testing.T) {
	f := setUpEmpty(t, zoned(zone("+998", 21)))
	f.equal(together(200, func(i int) error {
		return f.startAndRequest(fmt.Sprint(i), uzbek(i))
	}), 10)
	f.reports(20)
}
