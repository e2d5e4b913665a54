package resend

import (
	"flag"
	"fmt"
	"math"
	"testing"
	"time"
)

var signups = flag.Int("signups", 50_000, "how many signups a load test runs in each hour, or fills a zone with")

// Two busy hours, so that the first one's signups are forgotten during the second.
func TestLoad(t *testing.T) {
	f := setUp(t, usual())
	var slowest time.Duration
	began := time.Now()
	for i := range 2 * *signups {
		f.wait(time.Hour / time.Duration(*signups))
		id := fmt.Sprint("user ", i)
		start := time.Now()
		f.is(f.Start(id, fmt.Sprintf("+1%06d%04d", 200_000+i%99_991, i%10_000)), nil)
		slowest = max(slowest, time.Since(start))
		f.is(f.Receipt(id, f.order(id, Text).Message, true), nil)
		if i%5 != 0 {
			f.is(f.Enter(id, []int{0}), nil)
		}
	}
	t.Logf("%v a signup, %v for the slowest call", time.Since(began)/time.Duration(2**signups), slowest)

	_, err := f.Status("user 0")
	f.is(err, ErrUnknownSignup)

	began = time.Now()
	saved := f.save()
	t.Logf("%v to save %d bytes, with %d in memory", time.Since(began), len(saved), f.heap.size)

	last := fmt.Sprint("user ", 2**signups-5)
	before := f.status(last)
	f.restore(usual(), saved)
	f.equal(f.status(last), before)
}

// With the limits out of the way, one number has two windows' messages, and they're then forgotten.
func TestLoadOnOneNumber(t *testing.T) {
	policy := usual()
	policy.MessagesPerNumber, policy.RangeAllowanceCents = math.MaxInt, math.MaxInt64
	policy.RangeWindow, policy.FirstCountdown, policy.SlowdownStep = time.Hour, time.Microsecond, 0
	f := setUpEmpty(t, policy)
	began := time.Now()
	for i := range 2 * *signups {
		f.wait(time.Hour / time.Duration(*signups))
		id := fmt.Sprint("user ", i)
		f.is(f.Start(id, ann), nil)
		f.order(id, Text)
	}
	t.Logf("%v a signup", time.Since(began)/time.Duration(2**signups))

	f.wait(2 * time.Hour)
	began = time.Now()
	f.is(f.Start("ann", ann), nil)
	t.Logf("%v to forget them", time.Since(began))
	f.order("ann", Text)
}

// A zone is the last of 250, and half of it is reserved. It's filled over half a day, and so a signup
// that isn't vouched for has to wait for half of its messages to leave the window.
func TestLoadOnAFullZone(t *testing.T) {
	messages, policy := *signups, oneCarrier()
	for i := range 249 {
		policy.Zones = append(policy.Zones, zone(fmt.Sprint("+", 700+i), 0))
	}
	policy.Zones = append(policy.Zones, Zone{"+998", 2 * int64(messages), int64(messages)})
	f := setUpEmpty(t, policy)
	start, step := f.now, (12 * time.Hour / time.Duration(messages)).Truncate(time.Microsecond)

	began := time.Now()
	for i := range messages {
		id := fmt.Sprint("user ", i)
		f.is(f.Start(id, fmt.Sprintf("+998%04d%05d", i%10_000, i/10_000)), nil)
		f.order(f.vouch(id), Text)
		f.wait(step)
	}
	t.Logf("%v a signup", time.Since(began)/time.Duration(messages))

	f.is(f.Start("late", uzbek(0)+"0"), nil)
	wait := start.Add(24*time.Hour + step*time.Duration(messages/2)).Sub(f.now)
	f.heldUnvouched("late", Text, ZoneAllowance, wait)

	// The quickest round is the one that the machine's other work disturbed least.
	quickest := time.Hour
	for range 20 {
		began = time.Now()
		for range 100 {
			f.Request("late", Text)
		}
		quickest = min(quickest, time.Since(began)/100)
	}
	t.Logf("%v a held request", quickest)
	if quickest > 50*time.Microsecond {
		t.Errorf("a held request took %v", quickest)
	}

	began = time.Now()
	f.restart(policy)
	t.Logf("%v to save and restore, with %d bytes in memory", time.Since(began), f.heap.size)
	f.heldUnvouched("late", Text, ZoneAllowance, wait)

	f.wait(wait)
	began = time.Now()
	f.is(f.Start("next day", uzbek(0)+"0"), nil)
	t.Logf("%v to forget half of them", time.Since(began))
	f.order("next day", Text)
}
