package resend

import (
	"reflect"
	"testing"
	"time"
)

// dear costs half of a range's usual allowance.
var dear = Route{"acme", Text, "+", 1_000}

// settings gives each field of Policy a value that no default has, and shows by the Guide's behavior
// that just that value arrived. Comparing a Policy after a round trip would miss a swap.
var settings = map[string]struct {
	set   func(p *Policy)
	check func(f *fixture)
}{
	"Routes": {
		func(p *Policy) { p.Routes = []Route{{"crow", Text, "+44", 1}, {"dove", Voice, "+141", 13}} },
		func(f *fixture) {
			f.held("ann", Text, NoCarrier, 0)
			f.equal(f.order("ann", Voice).Route, Route{"dove", Voice, "+141", 13})
			f.is(f.Start("bob", bob), nil)
			f.equal(f.order("bob", Text).Route, Route{"crow", Text, "+44", 1})
		},
	},
	"SignupAllowanceCents": {
		func(p *Policy) { p.SignupAllowanceCents, p.Routes = 3, []Route{{"acme", Text, "+", 1}} },
		func(f *fixture) {
			for range 3 {
				f.orderWhenReady("ann")
			}
			f.held("ann", Text, SignupAllowance, 0)
			f.equal(f.status("ann").SpentCents, int64(3))
		},
	},
	"RangeAllowanceCents": {
		func(p *Policy) { p.RangeAllowanceCents, p.Routes = 3, []Route{{"acme", Text, "+", 1}} },
		func(f *fixture) {
			f.crowd(3)
			f.held("ann", Text, RangeAllowance, 24*time.Hour)
		},
	},
	"RangeWindow": {
		func(p *Policy) { p.RangeWindow, p.SignupAllowanceCents, p.Routes = 7*time.Hour, 1_000, []Route{dear} },
		func(f *fixture) {
			f.crowd(2)
			f.held("ann", Text, RangeAllowance, 7*time.Hour)
		},
	},
	"RangeDigits": {
		func(p *Policy) { p.RangeDigits, p.SignupAllowanceCents, p.Routes = 3, 1_000, []Route{dear} },
		func(f *fixture) {
			f.crowd(2)
			f.is(f.Start("inside", "+14199990000"), nil)
			f.held("inside", Text, RangeAllowance, 24*time.Hour)
			f.is(f.Start("outside", "+14255550000"), nil)
			f.order("outside", Text)
		},
	},
	"Zones": {
		func(p *Policy) {
			p.Zones, p.Routes = []Zone{zone("+44", 0), zone("+1", 3)}, []Route{{"acme", Text, "+", 1}}
		},
		func(f *fixture) {
			f.crowd(3)
			f.held("ann", Text, ZoneAllowance, 24*time.Hour)
			f.is(f.Start("bob", bob), nil)
			f.held("bob", Text, ZoneAllowance, 0)
		},
	},
	"MessagesPerNumber": {
		func(p *Policy) { p.MessagesPerNumber = 3 },
		func(f *fixture) {
			for range 3 {
				f.orderWhenReady("ann")
			}
			f.held("ann", Text, NumberLimit, 24*time.Hour-90*time.Second)
		},
	},
	"RangeReserveCents": {
		func(p *Policy) { p.RangeReserveCents, p.Routes = 1_997, []Route{{"acme", Text, "+", 1}} },
		func(f *fixture) {
			f.crowd(3)
			f.heldUnvouched("ann", Text, RangeAllowance, 24*time.Hour)
		},
	},
	"NumberReserve": {
		func(p *Policy) { p.NumberReserve = 7 },
		func(f *fixture) {
			for range 3 {
				f.orderWhenReady("ann")
			}
			f.heldUnvouched("ann", Text, NumberLimit, 24*time.Hour-90*time.Second)
		},
	},
	"CodeLifetime": {
		func(p *Policy) { p.CodeLifetime = 7 * time.Minute },
		func(f *fixture) {
			f.equal(f.order("ann", Text).ExpiresAt, f.now.Add(7*time.Minute))
			f.wait(7*time.Minute - time.Microsecond)
			f.equal(f.status("ann").LiveMessages, []int{0})
			f.wait(time.Microsecond)
			f.is(f.Enter("ann", []int{0}), ErrExpiredCode)
		},
	},
	"SignupLifetime": {
		func(p *Policy) { p.SignupLifetime = 7 * time.Second },
		func(f *fixture) {
			f.equal(f.status("ann").ExpiresAt, f.now.Add(7*time.Second))
			f.wait(7 * time.Second)
			f.equal(f.status("ann").State, Expired)
			f.is(f.Enter("ann", nil), ErrSignupExpired)
		},
	},
	"MaxWrongGuesses": {
		func(p *Policy) { p.MaxWrongGuesses = 3 },
		func(f *fixture) {
			for range 3 {
				f.equal(f.status("ann").State, Open)
				f.is(f.Enter("ann", nil), ErrWrongCode)
			}
			f.equal(f.status("ann").State, Locked)
			f.is(f.Enter("ann", nil), ErrSignupLocked)
		},
	},
	"RatingWindow": {
		func(p *Policy) { p.RatingWindow = 7 * time.Minute },
		func(f *fixture) {
			// Acme is cheaper, but rated lower for as long as Ann's unused code counts against it.
			f.equal(f.order("ann", Text).Route, acme)
			f.wait(7*time.Minute - time.Microsecond)
			id := f.nearby(0)
			f.equal(f.order(id, Text).Route, bolt)
			f.is(f.Enter(id, []int{0}), nil)
			f.wait(time.Microsecond)
			f.equal(f.order(f.nearby(1), Text).Route, acme)
		},
	},
	"FirstCountdown": {
		func(p *Policy) { p.FirstCountdown = 7 * time.Second },
		func(f *fixture) {
			f.order("ann", Text)
			f.held("ann", Text, Countdown, 7*time.Second)
		},
	},
	"LongestCountdown": {
		func(p *Policy) { p.LongestCountdown = 37 * time.Second },
		func(f *fixture) {
			f.order("ann", Text)
			f.orderWhenReady("ann")
			f.held("ann", Text, Countdown, 37*time.Second)
		},
	},
	"Grace": {
		func(p *Policy) { p.Grace = 7 * time.Second },
		func(f *fixture) {
			f.order("ann", Text)
			f.wait(23*time.Second - time.Microsecond)
			f.held("ann", Text, Countdown, 7*time.Second+time.Microsecond)
			f.wait(time.Microsecond)
			f.order("ann", Text)
		},
	},
	"StuckAfter": {
		func(p *Policy) { p.StuckAfter = 77 * time.Second },
		func(f *fixture) {
			f.order("ann", Text)
			f.held("ann", Voice, TextsNotStuck, 77*time.Second)
		},
	},
	"TextsBeforeCall": {
		func(p *Policy) { p.TextsBeforeCall = 3 },
		func(f *fixture) {
			for message := range 3 {
				f.held("ann", Voice, TextsNotStuck, 0)
				f.orderWhenReady("ann")
				f.is(f.Receipt("ann", message, true), nil)
			}
			f.held("ann", Voice, Countdown, 2*time.Minute)
		},
	},
	"UnslowedMessages": {
		func(p *Policy) { p.UnslowedMessages = 3 },
		func(f *fixture) {
			f.crowd(3)
			f.heldUnvouched("ann", Text, RangeSlowed, 30*time.Second)
		},
	},
	"MessagesPerCompletion": {
		func(p *Policy) { p.MessagesPerCompletion = 3 },
		func(f *fixture) {
			f.order("ann", Text)
			f.is(f.Enter("ann", []int{0}), nil)
			f.is(f.Enter("ann", []int{0}), ErrSignupVerified)
			f.crowd(19 + 3)
			f.heldUnvouched(f.nearby(99), Text, RangeSlowed, 30*time.Second)
		},
	},
	"SlowdownStep": {
		func(p *Policy) { p.SlowdownStep = 7 * time.Second },
		func(f *fixture) {
			f.crowd(21)
			f.heldUnvouched("ann", Text, RangeSlowed, 14*time.Second)
		},
	},
	"LongestSlowdown": {
		func(p *Policy) { p.LongestSlowdown = 37 * time.Second },
		func(f *fixture) {
			f.crowd(21)
			f.heldUnvouched("ann", Text, RangeSlowed, 37*time.Second)
		},
	},
}

func TestEverySettingTakesEffect(t *testing.T) {
	for _, field := range reflect.VisibleFields(reflect.TypeFor[Policy]()) {
		setting, ok := settings[field.Name]
		if !ok {
			t.Errorf("%s needs a case in settings", field.Name)
			continue
		}
		policy := usual()
		setting.set(&policy)

		t.Run(field.Name, func(t *testing.T) { setting.check(setUp(t, policy)) })

		t.Run(field.Name+" at a restart", func(t *testing.T) {
			earlier := usual()
			earlier.RangeDigits, earlier.RangeWindow = policy.RangeDigits, policy.RangeWindow
			f := setUpEmpty(t, earlier)
			f.restart(policy)
			f.is(f.Start("ann", ann), nil)
			setting.check(f)
		})
	}
}

// Most tests give the Guide a clock, and so skip New and Restore.
func TestNewAndRestorePassThePolicyOn(t *testing.T) {
	f, policy := &fixture{t: t}, usual()
	policy.MaxWrongGuesses = 3
	f.use(New(policy))
	f.is(f.Start("ann", ann), nil)
	saved := f.save()

	policy.MaxWrongGuesses = 7
	f.use(Restore(policy, saved))
	f.is(f.Start("bob", bob), nil)
	f.equal([]int{f.status("ann").GuessesLeft, f.status("bob").GuessesLeft}, []int{3, 7})
}

func TestTimePassesOnTheRealClock(t *testing.T) {
	f, policy := &fixture{t: t}, usual()
	policy.CodeLifetime, policy.FirstCountdown = 50*time.Millisecond, 50*time.Millisecond
	outwait := func(id, number string) {
		t.Helper()
		f.is(f.Start(id, number), nil)
		f.order(id, Text)
		time.Sleep(100 * time.Millisecond)
		f.is(f.Enter(id, []int{0}), ErrExpiredCode)
		f.order(id, Text)
	}

	f.use(New(policy))
	outwait("ann", ann)

	saved := f.save()
	f.use(Restore(policy, saved))
	outwait("bob", bob)
}

// A busy machine may oversleep, so a refusal only counts if the code can't really have expired.
func TestTheRealClockDoesNotRunFast(t *testing.T) {
	policy := usual()
	policy.CodeLifetime = 2 * time.Second
	for name, open := range map[string]func(saved []byte) (*Guide, error){
		"New":     func([]byte) (*Guide, error) { return New(policy) },
		"Restore": func(saved []byte) (*Guide, error) { return Restore(policy, saved) },
	} {
		t.Run(name, func(t *testing.T) {
			t.Parallel()
			for range 10 {
				f := &fixture{t: t}
				f.use(New(policy))
				f.use(open(f.save()))
				f.is(f.Start("ann", ann), nil)

				began := time.Now()
				f.order("ann", Text)
				time.Sleep(1200 * time.Millisecond)
				err := f.Enter("ann", []int{0})

				// The library counts whole microseconds.
				overslept := time.Since(began) >= policy.CodeLifetime-time.Microsecond
				if err != ErrExpiredCode || !overslept {
					f.is(err, nil)
					return
				}
			}
			t.Skip("the machine was too busy to enter a code in time")
		})
	}
}

func TestTheDefaultsAreThoseInTheReadme(t *testing.T) {
	want := Policy{
		SignupAllowanceCents:  50,
		RangeAllowanceCents:   2_000,
		RangeWindow:           24 * time.Hour,
		RangeDigits:           7,
		MessagesPerNumber:     10,
		CodeLifetime:          10 * time.Minute,
		SignupLifetime:        time.Hour,
		MaxWrongGuesses:       5,
		RatingWindow:          time.Hour,
		FirstCountdown:        30 * time.Second,
		LongestCountdown:      5 * time.Minute,
		StuckAfter:            45 * time.Second,
		TextsBeforeCall:       2,
		UnslowedMessages:      20,
		MessagesPerCompletion: 4,
		SlowdownStep:          30 * time.Second,
		LongestSlowdown:       30 * time.Minute,
	}
	if got := DefaultPolicy(); !reflect.DeepEqual(got, want) {
		t.Errorf("got %+v, want %+v", got, want)
	}
}
