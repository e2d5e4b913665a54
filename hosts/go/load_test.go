package resend

import (
	"flag"
	"fmt"
	"math"
	"testing"
	"time"
)

var signups = flag.Int("signups", 50_000, "how many signups the load test runs in each hour")

// Two busy hours, so that the first one's signups are forgotten during the second.
func TestLoad(t *testing.T) {
	f := setUp(t, usual())
	var slowest time.Duration
	began := time.Now()
	for i := range 2 * *signups {
		f.wait(time.Hour / time.Duration(*signups))
		id := fmt.Sprint("user ", i)
		start := time.Now()
		f.is(f.Start(id, fmt.Sprintf("+1%06d%04d", 200_000+i%99_991, i%10_000)), nil)
		slowest = max(slowest, time.Since(start))
		f.is(f.Receipt(id, f.order(id, Text).Message, true), nil)
		if i%5 != 0 {
			f.is(f.Enter(id, []int{0}), nil)
		}
	}
	t.Logf("%v a signup, %v for the slowest call", time.Since(began)/time.Duration(2**signups), slowest)

	_, err := f.Status("user 0")
	f.is(err, ErrUnknownSignup)

	began = time.Now()
	saved, err := f.Save()
	f.is(err, nil)
	t.Logf("%v to save %d bytes, with %d in memory", time.Since(began), len(saved), f.heap.size)

	last := fmt.Sprint("user ", 2**signups-5)
	before := f.status(last)
	f.Guide, err = RestoreWithClock(usual(), saved, f.clock)
	f.is(err, nil)
	defer f.Close()
	f.equal(f.status(last), before)
}

// With the limits out of the way, one number has two windows' messages, and they're then forgotten.
func TestLoadOnOneNumber(t *testing.T) {
	policy := usual()
	policy.MessagesPerNumber, policy.RangeAllowanceCents = math.MaxInt, math.MaxInt64
	policy.RangeWindow, policy.FirstCountdown, policy.SlowdownStep = time.Hour, time.Microsecond, 0
	f := setUpEmpty(t, policy)
	began := time.Now()
	for i := range 2 * *signups {
		f.wait(time.Hour / time.Duration(*signups))
		id := fmt.Sprint("user ", i)
		f.is(f.Start(id, ann), nil)
		f.order(id, Text)
	}
	t.Logf("%v a signup", time.Since(began)/time.Duration(2**signups))

	f.wait(2 * time.Hour)
	began = time.Now()
	f.is(f.Start("ann", ann), nil)
	t.Logf("%v to forget them", time.Since(began))
	f.order("ann", Text)
}
