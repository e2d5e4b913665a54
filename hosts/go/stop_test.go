package resend

import (
	"fmt"
	"sync/atomic"
	"testing"
)

const callers = 16

// stopAmid has the callers each repeat a job until it fails, which only ErrClosed may cause. Once
// they've done so many between them, it stops the Guide. It then restores it, and returns the old one.
func (f *fixture) stopAmid(jobs int64, job func(caller int) error) *Guide {
	f.t.Helper()
	var done atomic.Int64
	busy, failures := make(chan struct{}), make(chan error, callers)
	for caller := range callers {
		go func() {
			var err error
			for err == nil {
				err = job(caller)
				if done.Add(1) == jobs {
					close(busy)
				}
			}
			failures <- err
		}()
	}

	select {
	case <-busy:
	case err := <-failures:
		f.t.Fatal(err)
	}
	saved, err := f.Save()
	f.Close()
	f.is(err, nil)
	for range callers {
		f.is(<-failures, ErrClosed)
	}

	old := f.Guide
	f.Guide, err = RestoreWithClock(usual(), saved, f.clock)
	f.is(err, nil)
	f.t.Cleanup(f.Guide.Close)
	return old
}

// numberSource gives each number a range of its own.
type numberSource struct{ count atomic.Int64 }

func (s *numberSource) next() string { return fmt.Sprintf("+%d0000", 1_000_000+s.count.Add(1)) }

func TestAPlannedStopLosesNoSignupThatWasOrderedACode(t *testing.T) {
	for range 10 {
		f := setUpEmpty(t, usual())
		var numbers numberSource
		var ordered [callers][]string
		f.stopAmid(2_000, func(caller int) error {
			id := numbers.next()
			if err := f.Start(id, id); err != nil {
				return err
			}
			if _, err := f.Request(id, Text); err != nil {
				return err
			}
			ordered[caller] = append(ordered[caller], id)
			return nil
		})

		for _, ids := range ordered {
			for _, id := range ids {
				f.is(f.Enter(id, []int{0}), nil)
			}
		}
	}
}
