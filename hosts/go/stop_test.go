package resend

import (
	"errors"
	"fmt"
	"math/rand/v2"
	"testing"
	"time"
)

func TestAPlannedStopLosesNoSignupThatWasOrderedACode(t *testing.T) {
	for range 10 {
		f := setUpEmpty(t, usual())
		var numbers numberSource
		var ordered [callers][]string
		f.stopAmid(2_000, func(caller int) error {
			id := numbers.next()
			if err := f.startAndRequest(id, id); err != nil {
				return err
			}
			ordered[caller] = append(ordered[caller], id)
			return nil
		})

		for _, ids := range ordered {
			for _, id := range ids {
				f.is(f.Enter(id, []int{0}), nil)
			}
		}
	}
}

// told is what a caller knows of a signup from the answers that it got.
type told struct {
	id       string
	started  bool
	messages int
	status   Status
}

// step makes one random call about a signup, and notes what it did if it was taken.
func (s *told) step(g *Guide, rng *rand.Rand, numbers *numberSource) (err error) {
	switch choice := rng.IntN(10); {
	case !s.started:
		number := numbers.next()
		if err = g.Start(s.id, number); err == nil {
			s.started, s.status = true, Status{State: Open, Number: number, GuessesLeft: 5}
		}
	case choice < 2:
		if err = g.Enter(s.id, nil); err == ErrWrongCode {
			s.status.GuessesLeft--
			if s.status.GuessesLeft == 0 {
				s.status.State, s.status.LiveMessages = Locked, nil
			}
			return nil
		}
	case choice < 4:
		number := numbers.next()
		if err = g.ChangeNumber(s.id, number); err == nil {
			s.status.Number, s.status.LiveMessages, s.status.Vouched = number, nil, false
		}
	case choice == 4:
		if err = g.Vouch(s.id); err == nil {
			s.status.Vouched = true
		}
	case choice == 5 && s.messages > 0:
		// A failure allows a resend, though the clock stands still.
		err = g.Receipt(s.id, s.messages-1, false)
	case choice == 6 && s.status.LiveMessages != nil:
		if err = g.Enter(s.id, s.status.LiveMessages[:1]); err == nil {
			s.status.State, s.status.LiveMessages = Verified, nil
		}
	default:
		var order Order
		if order, err = g.Request(s.id, Text); err == nil {
			s.messages++
			s.status.SpentCents += order.Route.PriceCents
			s.status.LiveMessages = append(s.status.LiveMessages, order.Message)
		} else if errors.As(err, new(*Hold)) {
			return nil
		}
	}
	return err
}

func TestACallThatRacesAStopIsInTheSnapshotOrRefused(t *testing.T) {
	for round := range 20 {
		f := setUpEmpty(t, usual())
		var numbers numberSource
		var signups [callers][]*told
		var rngs [callers]*rand.Rand
		for caller := range callers {
			rngs[caller] = rand.New(rand.NewPCG(uint64(round), uint64(caller)))
		}

		f.stopAmid(int64(1+500*round), func(caller int) error {
			own := signups[caller]
			if len(own) == 0 || own[len(own)-1].status.State != Open {
				own = append(own, &told{id: fmt.Sprint(caller, " ", len(own))})
				signups[caller] = own
			}
			return own[len(own)-1].step(f.Guide, rngs[caller], &numbers)
		})

		for _, own := range signups {
			for _, signup := range own {
				got, err := f.Status(signup.id)
				if !signup.started {
					f.is(err, ErrUnknownSignup)
					continue
				}
				f.is(err, nil)
				got.Text, got.Voice, got.ExpiresAt = nil, nil, signup.status.ExpiresAt
				f.equal(got, signup.status)
			}
		}
	}
}

func TestOnlyOneOfSeveralStopsGetsTheSnapshot(t *testing.T) {
	f := setUp(t, usual())
	f.equal(together(200, func(int) error {
		_, err := f.SaveAndClose()
		return err
	}), 1)
}

func TestAPlainSaveOrAStopThatFailsLeavesTheGuideRunning(t *testing.T) {
	f := setUp(t, usual())
	f.save()

	f.now = time.Date(50_000, 1, 1, 0, 0, 0, 0, time.UTC)
	_, err := f.SaveAndClose()
	f.is(err, ErrInvalidArgument)

	f.at(0)
	f.order("ann", Text)
}
