// What the package's tests share.

package resend

import (
	"errors"
	"fmt"
	"math"
	"os"
	"reflect"
	"sync"
	"sync/atomic"
	"testing"
	"time"
)

// ---- Numbers ----

const ann, bob = "+14155550123", "+447700900123"

// uzbek returns a number in +998, in a range of its own.
func uzbek(n int) string { return fmt.Sprintf("+998%04d00000", 9000+n) }

// numberSource gives each number a range of its own.
type numberSource struct{ count atomic.Int64 }

func (s *numberSource) next() string { return fmt.Sprintf("+%d0000", 1_000_000+s.count.Add(1)) }

// ---- Policies ----

var acme, bolt, call = Route{"acme", Text, "+", 2}, Route{"bolt", Text, "+", 3}, Route{"acme", Voice, "+1", 10}

var anyCall = Route{"acme", Voice, "+", 10}

// usual has two carriers for texts, and only calls numbers in +1.
func usual() Policy {
	policy := DefaultPolicy()
	policy.Routes = []Route{acme, bolt, call}
	return policy
}

// oneCarrier has one route for texts, at 2 cents, and one for calls, at 10. Both reach every number.
func oneCarrier() Policy {
	policy := DefaultPolicy()
	policy.Routes = []Route{acme, anyCall}
	return policy
}

// zoned is oneCarrier with these zones.
func zoned(zones ...Zone) Policy {
	policy := oneCarrier()
	policy.Zones = zones
	return policy
}

func zone(prefix string, cents int64) Zone { return Zone{Prefix: prefix, AllowanceCents: cents} }

// lenient is oneCarrier with a grace of 2 seconds.
func lenient() Policy {
	policy := oneCarrier()
	policy.Grace = 2 * time.Second
	return policy
}

// ---- The fixture ----

const startSecond = 1_800_000_000

// fixture has a clock that moves only when it's told to.
type fixture struct {
	*Guide
	t   testing.TB
	now time.Time
}

// setUp returns a fixture with one signup, "ann".
func setUp(t testing.TB, policy Policy) *fixture {
	f := setUpEmpty(t, policy)
	f.is(f.Start("ann", ann), nil)
	return f
}

func setUpEmpty(t testing.TB, policy Policy) *fixture {
	f := &fixture{t: t, now: time.Unix(startSecond, 0)}
	f.use(NewWithClock(policy, f.clock))
	return f
}

// setUpTexted has "ann" get a text at second 0.
func setUpTexted(t *testing.T, policy Policy) *fixture {
	f := setUp(t, policy)
	f.order("ann", Text)
	return f
}

// use has the fixture call a Guide that has just been made, and closes that when the test ends.
func (f *fixture) use(guide *Guide, err error) {
	f.t.Helper()
	f.is(err, nil)
	f.t.Cleanup(guide.Close)
	f.Guide = guide
}

// ---- Its clock ----

func (f *fixture) clock() time.Time     { return f.now }
func (f *fixture) wait(d time.Duration) { f.now = f.now.Add(d) }

// at sets the clock to so many seconds after the fixture's start, to the nearest microsecond.
func (f *fixture) at(second float64) {
	f.now = time.UnixMicro(startSecond*1e6 + int64(math.Round(second*1e6)))
}

// ---- Calls that have to succeed ----

// begin starts a signup at some second, and returns its id.
func (f *fixture) begin(second float64, id, number string) string {
	f.t.Helper()
	f.at(second)
	f.is(f.Start(id, number), nil)
	return id
}

// nearby starts a signup in Ann's range, and returns its id.
func (f *fixture) nearby(n int) string {
	f.t.Helper()
	id := fmt.Sprint("neighbor ", n)
	f.is(f.Start(id, fmt.Sprintf("+1415555%04d", n)), nil)
	return id
}

func (f *fixture) order(id string, channel Channel) Order {
	f.t.Helper()
	order, err := f.Request(id, channel)
	f.is(err, nil)
	return order
}

func (f *fixture) orderWhenReady(id string) {
	f.t.Helper()
	if hold := f.status(id).Text; hold != nil {
		f.wait(hold.Wait)
	}
	f.order(id, Text)
}

// crowd has n of Ann's neighbors order a text each, as soon as they may.
func (f *fixture) crowd(n int) {
	f.t.Helper()
	for i := range n {
		f.orderWhenReady(f.nearby(i))
	}
}

// threeUzbeks has signups "a", "b" and "c" get texts at 0, 10 and 20.
func (f *fixture) threeUzbeks() {
	f.t.Helper()
	for i, id := range []string{"a", "b", "c"} {
		f.order(f.begin(float64(10*i), id, uzbek(i)), Text)
	}
}

func (f *fixture) vouch(id string) string {
	f.t.Helper()
	f.is(f.Vouch(id), nil)
	return id
}

func (f *fixture) status(id string) Status {
	f.t.Helper()
	status, err := f.Status(id)
	f.is(err, nil)
	return status
}

// ---- Restarts ----

func (f *fixture) save() []byte {
	f.t.Helper()
	saved, err := f.Save()
	f.is(err, nil)
	return saved
}

// golden returns what an earlier version saved.
func (f *fixture) golden(name string) []byte {
	f.t.Helper()
	saved, err := os.ReadFile("../../tests/golden/" + name + ".snapshot")
	f.is(err, nil)
	return saved
}

// restore carries on from a snapshot, on the fixture's clock.
func (f *fixture) restore(policy Policy, saved []byte) {
	f.t.Helper()
	f.use(RestoreWithClock(policy, saved, f.clock))
}

func (f *fixture) restart(policy Policy) {
	f.t.Helper()
	f.restore(policy, f.save())
}

// ---- Checks ----

func (f *fixture) is(got, want error) {
	f.t.Helper()
	if !errors.Is(got, want) {
		f.t.Fatalf("got error %v, want %v", got, want)
	}
}

func (f *fixture) equal(got, want any) {
	f.t.Helper()
	if !reflect.DeepEqual(got, want) {
		f.t.Fatalf("got %+v, want %+v", got, want)
	}
}

// held expects a hold that vouching wouldn't help with.
func (f *fixture) held(id string, channel Channel, reason Reason, wait time.Duration) {
	f.t.Helper()
	_, err := f.Request(id, channel)
	f.equal(err, &Hold{reason, wait, false})
}

// heldUnvouched expects one that it would help with, in the status too.
func (f *fixture) heldUnvouched(id string, channel Channel, reason Reason, wait time.Duration) {
	f.t.Helper()
	want, status := &Hold{reason, wait, true}, f.status(id)
	f.equal(map[Channel]*Hold{Text: status.Text, Voice: status.Voice}[channel], want)
	_, err := f.Request(id, channel)
	f.equal(err, want)
}

// reports checks the cents that the report gives for each zone.
func (f *fixture) reports(want ...int64) {
	f.t.Helper()
	report, err := f.ZoneReport()
	f.is(err, nil)
	var cents []int64
	for _, line := range report {
		cents = append(cents, line.SpentCents)
	}
	f.equal(cents, want)
}

// ---- Races ----

// together runs n calls at once, and counts those that succeed.
func together(n int, f func(i int) error) int {
	var group sync.WaitGroup
	var succeeded atomic.Int64
	for i := range n {
		group.Add(1)
		go func() {
			defer group.Done()
			if f(i) == nil {
				succeeded.Add(1)
			}
		}()
	}
	group.Wait()
	return int(succeeded.Load())
}

// startAndRequest starts a signup and asks for its text. It returns any error, since only the test's own
// goroutine may fail the test.
func (f *fixture) startAndRequest(id, number string) error {
	if err := f.Start(id, number); err != nil {
		return err
	}
	_, err := f.Request(id, Text)
	return err
}

// vouchAndRequest vouches for a signup, and asks for a text in the same way.
func (f *fixture) vouchAndRequest(id string) error {
	if err := f.Vouch(id); err != nil {
		return err
	}
	_, err := f.Request(id, Text)
	return err
}

const callers = 16

// stopAmid has the callers each repeat a job until it fails, which only ErrClosed may cause. Once
// they've done so many between them, it stops the Guide. It then restores it.
func (f *fixture) stopAmid(jobs int64, job func(caller int) error) {
	f.t.Helper()
	var done atomic.Int64

	// A mutex goes to its waiters in turn once they've waited a millisecond. So with slow calls, the
	// callers get into any gap that the stop leaves.
	f.Guide.clock = func() time.Time {
		if done.Load() >= jobs {
			time.Sleep(2 * time.Millisecond)
		}
		return f.now
	}

	busy, failures := make(chan struct{}), make(chan error, callers)
	for caller := range callers {
		go func() {
			var err error
			for err == nil {
				err = job(caller)
				if done.Add(1) == jobs {
					close(busy)
				}
			}
			failures <- err
		}()
	}

	select {
	case <-busy:
	case err := <-failures:
		f.t.Fatal(err)
	}
	time.Sleep(10 * time.Millisecond)
	saved, err := f.SaveAndClose()
	f.is(err, nil)
	for range callers {
		f.is(<-failures, ErrClosed)
	}

	_, err = f.SaveAndClose()
	f.is(err, ErrClosed)

	f.restore(usual(), saved)
}
