package main

import (
	"errors"
	"fmt"
	"math/rand/v2"
	"slices"
	"testing"
	"time"

	"resend"
)

const mine, theirs = "+14155550123", "+442079460123"

// fixture is a service whose clock moves only when it's told to.
type fixture struct {
	*service
	t   *testing.T
	now time.Time
	// lastCode is the last one that a carrier was given.
	lastCode string
}

func setUp(t *testing.T) *fixture {
	f := &fixture{t: t, now: time.Unix(1_800_000_000, 0)}
	guide, err := resend.NewWithClock(usual(), f.clock)
	f.is(err, nil)
	f.serve(guide, map[string]map[int]string{})
	return f
}

func usual() resend.Policy {
	policy := resend.DefaultPolicy()
	policy.Routes = []resend.Route{
		{Carrier: "acme", Channel: resend.Text, Prefix: "+", PriceCents: 2},
		{Carrier: "bolt", Channel: resend.Text, Prefix: "+", PriceCents: 3},
	}
	return policy
}

// serve makes the service afresh, as a new process would.
func (f *fixture) serve(guide *resend.Guide, codes map[string]map[int]string) {
	f.t.Cleanup(guide.Close)
	f.service = &service{
		guide:     guide,
		codes:     codes,
		challenge: func(string) bool { return false },
		carry: func(_ resend.Order, code string) error {
			f.lastCode = code
			return nil
		},
	}
}

func (f *fixture) clock() time.Time { return f.now }

func (f *fixture) is(got, want error) {
	f.t.Helper()
	if !errors.Is(got, want) {
		f.t.Fatalf("got error %v, want %v", got, want)
	}
}

func (f *fixture) begin(number string) string {
	f.t.Helper()
	id, err := f.start(number)
	f.is(err, nil)
	return id
}

func (f *fixture) hasGuessesLeft(id string, want int) {
	f.t.Helper()
	status, err := f.guide.Status(id)
	f.is(err, nil)
	if status.GuessesLeft != want {
		f.t.Fatalf("got %d guesses left, want %d", status.GuessesLeft, want)
	}
}

func TestMyOldCodeDoesNotVerifySomeoneElsesNumber(t *testing.T) {
	for range 1_000 {
		f := setUp(t)
		f.is(f.sendCode(f.begin(mine), resend.Text), nil)
		oldCode := f.lastCode

		f.now = f.now.Add(2 * time.Hour)
		id := f.begin(theirs)
		f.is(f.checkCode(id, oldCode), resend.ErrWrongCode)

		raced := make(chan error)
		go func() { raced <- f.checkCode(id, oldCode) }()
		f.is(f.sendCode(id, resend.Text), nil)
		verdict := <-raced
		if f.lastCode == oldCode {
			continue
		}

		f.is(verdict, resend.ErrWrongCode)
		f.hasGuessesLeft(id, 3)
		f.is(f.checkCode(id, f.lastCode), nil)
	}
}

// Signups follow each other at once or much later, and the service may stop or crash between them
// and keep its codes. Earlier codes are tried before and after each of a signup's own texts.
func TestNoSignupTakesAnEarlierOnesCode(t *testing.T) {
	gaps := []time.Duration{0, time.Minute, time.Hour, time.Hour + 2*time.Minute, 48 * time.Hour}
	for seed := range uint64(100) {
		f, rng := setUp(t), rand.New(rand.NewPCG(seed, 0))
		var earlier []string
		for n := range 20 {
			f.now = f.now.Add(gaps[rng.IntN(len(gaps))])
			switch rng.IntN(6) {
			case 0:
				saved, err := f.guide.Save()
				f.is(err, nil)
				guide, err := resend.RestoreWithClock(usual(), saved, f.clock)
				f.is(err, nil)
				f.serve(guide, f.codes)
			case 1:
				guide, err := resend.NewWithClock(usual(), f.clock)
				f.is(err, nil)
				f.serve(guide, f.codes)
			}

			id, guesses := f.begin(fmt.Sprintf("+1%d0000", 200_000+n)), 5
			var own []string
			for range rng.IntN(5) {
				if len(earlier) == 0 || rng.IntN(2) == 0 {
					f.now = f.now.Add(2 * time.Minute)
					f.is(f.sendCode(id, resend.Text), nil)
					own = append(own, f.lastCode)
				} else if code := earlier[rng.IntN(len(earlier))]; !slices.Contains(own, code) {
					f.is(f.checkCode(id, code), resend.ErrWrongCode)
					guesses--
				}
			}

			f.hasGuessesLeft(id, guesses)
			if len(own) > 0 && rng.IntN(2) == 0 {
				f.is(f.checkCode(id, own[rng.IntN(len(own))]), nil)
			}
			earlier = append(earlier, own...)
		}
	}
}
