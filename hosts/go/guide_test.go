package resend

import (
	"errors"
	"fmt"
	"reflect"
	"slices"
	"strings"
	"testing"
	"time"
)

func TestResendAndCorrection(t *testing.T) {
	f := setUp(t, usual())
	f.equal(f.order("ann", Text), Order{0, ann, acme, f.now.Add(10 * time.Minute)})
	f.is(f.Enter("ann", nil), ErrWrongCode)
	f.wait(9 * time.Minute)
	f.order("ann", Text)
	f.equal(f.status("ann").LiveMessages, []int{0, 1})
	f.wait(time.Minute)
	f.is(f.Enter("ann", []int{0}), ErrExpiredCode)

	f.is(f.ChangeNumber("ann", "+44 7700 900123"), nil)
	f.is(f.Enter("ann", []int{1}), ErrCanceledCode)
	f.held("ann", Voice, NoCarrier, 0)
	f.equal(f.order("ann", Text).To, bob)
	f.is(f.Enter("ann", []int{2}), nil)

	status := f.status("ann")
	f.equal([]any{status.State, status.GuessesLeft, status.Text}, []any{Verified, 2, &Hold{SignupClosed, 0, false}})
}

func TestAnEntryThatMatchesACanceledCodeIsRefused(t *testing.T) {
	for _, matches := range [][]int{{1, 0}, {0, 1}, {1, 1, 0, 1}} {
		f := setUp(t, usual())
		f.order("ann", Text)
		f.is(f.ChangeNumber("ann", bob), nil)
		f.order("ann", Text)
		f.is(f.Enter("ann", matches), ErrCanceledCode)
		f.equal(f.status("ann").GuessesLeft, 4)
	}
}

func TestAFailureSkipsTheCountdown(t *testing.T) {
	f := setUp(t, usual())
	f.order("ann", Text)
	f.wait(10 * time.Second)
	f.held("ann", Text, Countdown, 20*time.Second)
	f.is(f.Receipt("ann", 0, false), nil)
	f.equal(f.order("ann", Text).Route, bolt)
	f.is(f.Receipt("ann", 1, true), nil)
	f.is(f.Receipt("ann", 2, true), ErrUnknownMessage)
	f.equal(f.status("ann").Text, &Hold{Countdown, time.Minute, false})
}

func TestACallIsOfferedForAStuckText(t *testing.T) {
	f := setUp(t, usual())
	f.held("ann", Voice, TextsNotStuck, 0)
	f.order("ann", Text)
	f.equal(f.status("ann").Voice, &Hold{TextsNotStuck, 45 * time.Second, false})
	f.wait(45 * time.Second)
	f.equal(f.status("ann").Voice, (*Hold)(nil))
	f.equal(f.order("ann", Voice).Route, call)
}

func TestARangeIsSlowedUntilSomeoneFinishes(t *testing.T) {
	f := setUp(t, usual())
	for i := range 20 {
		f.is(f.Start(fmt.Sprint(i), fmt.Sprintf("+1415555%04d", i)), nil)
		f.order(fmt.Sprint(i), Text)
	}
	f.heldUnvouched("ann", Text, RangeSlowed, 30*time.Second)
	f.is(f.Enter("7", []int{0}), nil)
	f.order("ann", Text)
}

func TestARestartKeepsCodesGuessesAndSpending(t *testing.T) {
	f := setUp(t, usual())
	f.order("ann", Text)
	f.is(f.Enter("ann", nil), ErrWrongCode)
	before := f.status("ann")
	saved := f.save()

	damages := [][]byte{nil, saved[:len(saved)/2]}
	for bit := range 8 * len(saved) {
		flipped := slices.Clone(saved)
		flipped[bit/8] ^= 1 << (bit % 8)
		damages = append(damages, flipped)
	}
	for _, damaged := range damages {
		_, err := RestoreWithClock(usual(), damaged, f.clock)
		f.is(err, ErrInvalidSnapshot)
	}

	f.restore(usual(), saved)
	clear(saved)
	f.equal(f.status("ann"), before)
	f.is(f.Enter("ann", []int{0}), nil)
}

func TestARestartOnAClockThatIsALittleBehind(t *testing.T) {
	for _, behind := range []time.Duration{time.Millisecond, 5 * time.Second} {
		f := setUp(t, usual())
		f.order("ann", Text)
		f.wait(20 * time.Second)
		f.status("ann")
		saved := f.save()

		f.wait(-behind)
		f.restore(usual(), saved)
		f.equal(f.status("ann").Text, &Hold{Countdown, 10 * time.Second, false})
		f.wait(behind)
		f.equal(f.status("ann").Text, &Hold{Countdown, 10 * time.Second, false})
		f.wait(10 * time.Second)
		f.order("ann", Text)
	}
}

func TestARestartRevivesNoCodeThatExpiredBeforeTheSave(t *testing.T) {
	f := setUp(t, usual())
	f.order("ann", Text)
	f.wait(10*time.Minute + time.Second)
	saved := f.save()

	f.wait(-2 * time.Second)
	f.restore(usual(), saved)
	f.is(f.Enter("ann", []int{0}), ErrExpiredCode)

	f.wait(-time.Minute)
	_, err := RestoreWithClock(usual(), saved, f.clock)
	f.is(err, ErrClockBehind)
}

// The idle times end a countdown, the wait for a call, a code and the signup, or just miss doing so.
func TestARestartShowsWhatWasTrueAtTheSave(t *testing.T) {
	for _, end := range []time.Duration{30 * time.Second, 45 * time.Second, 10 * time.Minute, time.Hour} {
		for _, idle := range []time.Duration{end - time.Microsecond, end, end + 4*time.Second} {
			for _, behind := range []time.Duration{0, time.Microsecond, 5 * time.Second} {
				f := setUp(t, usual())
				f.order("ann", Text)
				f.wait(idle)
				saved := f.save()
				want := f.status("ann")

				f.wait(-behind)
				f.restore(usual(), saved)
				f.equal(f.status("ann"), want)
			}
		}
	}
}

func TestARefusedRestartSaysWhatToMend(t *testing.T) {
	f := setUp(t, usual())
	start := f.now
	f.order("ann", Text)
	f.wait(20 * time.Second)
	f.status("ann")
	saved := f.save()

	f.wait(-5*time.Second - time.Microsecond)
	_, err := RestoreWithClock(usual(), saved, f.clock)
	f.is(err, ErrClockBehind)
	f.equal(errors.Is(err, ErrInvalidSnapshot), false)
	f.equal(strings.Contains(err.Error(), "by 5.000001s"), true)

	f.now = start
	policy := usual()
	policy.RangeDigits = 6
	_, err = RestoreWithClock(policy, saved, f.clock)
	f.is(err, ErrInvalidPolicy)

	saved[len(saved)/2] ^= 1
	_, err = RestoreWithClock(policy, saved, f.clock)
	f.is(err, ErrInvalidSnapshot)

	policy.RangeDigits = 0
	_, err = RestoreWithClock(policy, saved, f.clock)
	f.is(err, ErrInvalidPolicy)
}

func TestSnapshotsFromEarlierVersions(t *testing.T) {
	f, policy := &fixture{t: t, now: time.Unix(10, 0)}, usual()
	policy.RangeAllowanceCents = 2

	_, err := RestoreWithClock(policy, f.golden("bare"), f.clock)
	f.is(err, ErrInvalidSnapshot)

	f.restore(policy, f.golden("checked"))
	status := f.status("ann")
	f.equal([]any{status.GuessesLeft, status.SpentCents}, []any{3, int64(4)})
	f.is(f.Enter("ann", []int{0}), ErrCanceledCode)
	f.held(f.nearby(0), Text, RangeAllowance, 24*time.Hour-10*time.Second)
}

func TestBadArgumentsLeaveTheGuideWorking(t *testing.T) {
	f := setUp(t, usual())
	f.is(f.Start("\xff", ann), ErrInvalidArgument)
	f.is(f.Start("bob", "+44\xff"), ErrInvalidNumber)
	f.is(f.Start("bob", ""), ErrInvalidNumber)
	f.is(f.Start("ann", ann), ErrDuplicateSignup)
	f.is(f.ChangeNumber("ann", "\xff"), ErrInvalidNumber)
	f.is(f.Enter("", nil), ErrUnknownSignup)
	f.is(f.Enter("ann", []int{-1}), ErrUnknownMessage)
	_, err := f.Request("ann", "pigeon")
	f.is(err, ErrInvalidArgument)

	now := f.now
	f.now = time.Date(50_000, 1, 1, 0, 0, 0, 0, time.UTC)
	f.is(f.Start("bob", bob), ErrInvalidArgument)
	f.now = now
	f.order("ann", Text)

	f.Close()
	f.is(f.Start("bob", bob), ErrClosed)
}

func TestBadPolicies(t *testing.T) {
	for _, routes := range [][]Route{nil, {{}}, {{"\xff", Text, "+", 1}}, {{"", Text, "", 1}}, {acme, acme}} {
		policy := DefaultPolicy()
		policy.Routes = routes
		if _, err := New(policy); !errors.Is(err, ErrInvalidPolicy) {
			t.Errorf("%v: got %v", routes, err)
		}
	}
}

func TestRacingSignupsShareOneAllowance(t *testing.T) {
	policy := usual()
	policy.Routes, policy.RangeAllowanceCents = []Route{acme}, 21
	f := setUp(t, policy)
	f.equal(together(200, func(i int) error {
		return f.startAndRequest(fmt.Sprint(i), fmt.Sprintf("+1415555%04d", i))
	}), 10)
	f.held("ann", Text, RangeAllowance, 24*time.Hour)
	f.equal(f.status("ann").ExpiresAt, f.now.Add(time.Hour))
}

func TestRacingGuessesAreAllCounted(t *testing.T) {
	f := setUp(t, usual())
	f.order("ann", Text)
	f.equal(together(200, func(int) error {
		if err := f.Enter("ann", nil); err != ErrWrongCode {
			return err
		}
		return nil
	}), 5)
	f.is(f.Enter("ann", []int{0}), ErrSignupLocked)
}

func TestRacingEntriesUseACodeOnce(t *testing.T) {
	f := setUp(t, usual())
	f.order("ann", Text)
	f.equal(together(200, func(int) error { return f.Enter("ann", []int{0}) }), 1)
}

func TestRacingRequestsSendOneMessage(t *testing.T) {
	f := setUp(t, usual())
	f.equal(together(200, func(int) error {
		_, err := f.Request("ann", Text)
		return err
	}), 1)
}

func TestRacingSavesEachHaveTheirCode(t *testing.T) {
	f := setUpEmpty(t, usual())
	snapshots := make([][]byte, 200)
	f.equal(together(len(snapshots), func(i int) (err error) {
		if err = f.startAndRequest(fmt.Sprint(i), fmt.Sprintf("+1%06d0000", 200_000+i)); err != nil {
			return err
		}
		snapshots[i], err = f.Save()
		return err
	}), len(snapshots))

	for i, saved := range snapshots {
		f.restore(usual(), saved)
		f.is(f.Enter(fmt.Sprint(i), []int{0}), nil)
	}
}

// The race detector can't see the library's memory, and racing calls only collide by luck.
func TestEveryCallWaitsForTheLock(t *testing.T) {
	calls := map[string]func(g *Guide){
		"Start":        func(g *Guide) { g.Start("bob", bob) },
		"Request":      func(g *Guide) { g.Request("ann", Text) },
		"Receipt":      func(g *Guide) { g.Receipt("ann", 0, true) },
		"ChangeNumber": func(g *Guide) { g.ChangeNumber("ann", bob) },
		"Vouch":        func(g *Guide) { g.Vouch("ann") },
		"Enter":        func(g *Guide) { g.Enter("ann", nil) },
		"Status":       func(g *Guide) { g.Status("ann") },
		"ZoneReport":   func(g *Guide) { g.ZoneReport() },
		"Save":         func(g *Guide) { g.Save() },
		"SaveAndClose": func(g *Guide) { g.SaveAndClose() },
		"Close":        func(g *Guide) { g.Close() },
	}
	methods := reflect.TypeFor[*Guide]()
	for i := range methods.NumMethod() {
		name := methods.Method(i).Name
		if calls[name] == nil {
			t.Fatalf("%s needs a case in calls", name)
		}
		f, done := setUp(t, usual()), make(chan struct{})
		f.mu.Lock()
		go func() {
			calls[name](f.Guide)
			close(done)
		}()
		select {
		case <-done:
			t.Errorf("%s didn't wait", name)
		case <-time.After(50 * time.Millisecond):
		}
		f.mu.Unlock()
		<-done
	}
}
