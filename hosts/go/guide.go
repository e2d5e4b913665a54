// Package resend decides how and when to send a signup code again.
//
// The service creates and compares the codes, and talks to the carriers. It reports what happens to
// a Guide, and sends only the messages that the Guide orders.
package resend

// #cgo LDFLAGS: ${SRCDIR}/lib/libresend.a
// #include <stdlib.h>
// #include "library.h"
import "C"

import (
	"bytes"
	_ "embed"
	"fmt"
	"runtime"
	"sync"
	"time"
	"unicode/utf8"
	"unsafe"
)

// Embedding the archive makes Go's build cache notice when it changes.
//
//go:embed lib/libresend.a
var _ string

// Guide follows all of a service's signups. Any number of goroutines may use it at once.
type Guide struct {
	clock func() time.Time

	mu sync.Mutex
	// These two are in C's memory, since the library keeps pointers to and in them.
	heap   *C.resend_Heap
	handle *C.resend_Guide
	// Once this is set, every call returns it.
	dead error
}

// New returns a Guide with no history. Close it when you're done.
func New(policy Policy) (*Guide, error) { return NewWithClock(policy, steadyClock()) }

// NewWithClock is New with a clock of your own, as for a test. If that goes back, the Guide's time
// stands still until it has caught up.
func NewWithClock(policy Policy, clock func() time.Time) (*Guide, error) {
	return open(policy, clock, func(heap *C.resend_Heap, settings *C.resend_Policy, now C.resend_Moment, result *opened) C.resend_TryStatus {
		return C.resend_try_Guide_new(heap, settings, now, result)
	})
}

// Restore returns a Guide that carries on from what Save or SaveAndClose returned. The policy may have
// changed, apart from RangeDigits and RangeWindow. The clock may be up to 5 seconds behind the snapshot,
// and the Guide's time then stands still until it has caught up.
//
// The error is the first that applies of ErrInvalidPolicy for a policy that's invalid in itself,
// ErrInvalidSnapshot for damage, ErrInvalidPolicy for other range settings, and ErrClockBehind.
func Restore(policy Policy, saved []byte) (*Guide, error) {
	return RestoreWithClock(policy, saved, steadyClock())
}

// RestoreWithClock is Restore with a clock of your own.
func RestoreWithClock(policy Policy, saved []byte, clock func() time.Time) (*Guide, error) {
	lent := C.resend_Bytes{data: (*C.uint8_t)(unsafe.SliceData(saved)), size: C.size_t(len(saved))}
	return open(policy, clock, func(heap *C.resend_Heap, settings *C.resend_Policy, now C.resend_Moment, result *opened) C.resend_TryStatus {
		return C.resend_try_Guide_restore(heap, settings, lent, now, result)
	})
}

type opened = C.resend_GuideOrSetupError
type opener func(*C.resend_Heap, *C.resend_Policy, C.resend_Moment, *opened) C.resend_TryStatus

func open(policy Policy, clock func() time.Time, build opener) (*Guide, error) {
	var pins runtime.Pinner
	defer pins.Unpin()
	settings, err := cPolicy(policy, &pins)
	if err != nil {
		return nil, err
	}

	g := &Guide{
		clock:  clock,
		heap:   (*C.resend_Heap)(C.malloc(C.sizeof_resend_Heap)),
		handle: (*C.resend_Guide)(C.malloc(C.sizeof_resend_Guide)),
	}
	clear(unsafe.Slice((*byte)(unsafe.Pointer(g.heap)), C.sizeof_resend_Heap))

	err = g.call(func(now C.resend_Moment) error {
		var result opened
		if err := g.check(build(g.heap, &settings, now, &result)); err != nil {
			return err
		}
		if result.kind != C.resend_GuideOrSetupError_ok {
			return goSetupError(payload[C.resend_SetupError](&result.anon0))
		}
		*g.handle = *payload[C.resend_Guide](&result.anon0)
		return nil
	})
	if err != nil {
		g.Close()
		return nil, err
	}
	return g, nil
}

// steadyClock counts on from the present time, so that setting the system's clock can't refill an
// allowance or prolong a code.
func steadyClock() func() time.Time {
	start := time.Now()
	return func() time.Time { return start.Add(time.Since(start)) }
}

// Close frees the Guide's memory. Later calls return ErrClosed.
func (g *Guide) Close() {
	g.mu.Lock()
	defer g.mu.Unlock()
	g.closeLocked()
}

func (g *Guide) closeLocked() {
	if g.dead == ErrClosed {
		return
	}
	g.dead = ErrClosed
	C.resend_free_heap(g.heap)
	C.free(unsafe.Pointer(g.heap))
	C.free(unsafe.Pointer(g.handle))
}

// Save returns everything that the Guide remembers, apart from its policy, for Restore. That includes
// phone numbers. Other calls wait while it runs, and the snapshot misses them. To stop, use SaveAndClose.
func (g *Guide) Save() (saved []byte, err error) {
	err = g.call(func(now C.resend_Moment) error {
		saved, err = g.saveLocked(now)
		return err
	})
	return saved, err
}

// SaveAndClose is Save and Close in one step, for a planned stop. Any other call is either wholly in the
// snapshot, or returns ErrClosed and changes nothing. If it can't save, it doesn't close.
func (g *Guide) SaveAndClose() (saved []byte, err error) {
	err = g.call(func(now C.resend_Moment) error {
		if saved, err = g.saveLocked(now); err == nil {
			g.closeLocked()
		}
		return err
	})
	return saved, err
}

func (g *Guide) saveLocked(now C.resend_Moment) ([]byte, error) {
	var list C.resend_U8List
	if err := g.check(C.resend_try_Guide_save(g.heap, g.handle, now, &list)); err != nil {
		return nil, err
	}
	saved := bytes.Clone(unsafe.Slice((*byte)(list.data), list.size))
	return saved, g.check(C.resend_try_drop_U8List(g.heap, &list))
}

// Start begins a signup under an id that you choose. Nothing is sent until it's requested.
//
// Never use an id twice. Once a signup is forgotten its id is taken again, and the Guide can't tell
// its codes and late receipts from the new signup's.
func (g *Guide) Start(id, number string) error {
	if !utf8.ValidString(number) {
		return ErrInvalidNumber
	}
	return g.callOn(id, func(id C.resend_Str, now C.resend_Moment) error {
		var result C.resend_NothingOrProblem
		if err := g.check(C.resend_try_Guide_start(g.heap, g.handle, id, cStr(number), now, &result)); err != nil {
			return err
		}
		return errorIn(result)
	})
}

// Request asks to send a code, for the first time or again. If that isn't allowed now, the error is
// a *Hold.
func (g *Guide) Request(id string, channel Channel) (order Order, err error) {
	by, err := cChannel(channel)
	if err != nil {
		return Order{}, err
	}
	err = g.callOn(id, func(id C.resend_Str, now C.resend_Moment) error {
		var result C.resend_DecisionOrProblem
		if err := g.check(C.resend_try_Guide_request(g.heap, g.handle, id, by, now, &result)); err != nil {
			return err
		}
		if result.kind != C.resend_DecisionOrProblem_ok {
			return problemIn(&result.anon0)
		}
		decision := payload[C.resend_Decision](&result.anon0)
		if decision.kind == C.resend_Decision_hold {
			return goHold(*payload[C.resend_Hold](&decision.anon0))
		}
		order = goOrder(payload[C.resend_Order](&decision.anon0))
		return g.check(C.resend_try_drop_Decision(g.heap, decision))
	})
	return order, err
}

// Receipt reports whether a carrier delivered a message. If the carrier refused to take it, report
// that it wasn't delivered.
func (g *Guide) Receipt(id string, message int, delivered bool) error {
	return g.callOn(id, func(id C.resend_Str, now C.resend_Moment) error {
		var result C.resend_NothingOrProblem
		status := C.resend_try_Guide_receipt(g.heap, g.handle, id, C.int64_t(message), C.bool(delivered), now, &result)
		if err := g.check(status); err != nil {
			return err
		}
		return errorIn(result)
	})
}

// ChangeNumber corrects a signup's number, which cancels every code so far and ends any vouching.
// Giving the same number again changes nothing.
func (g *Guide) ChangeNumber(id, number string) error {
	if !utf8.ValidString(number) {
		return ErrInvalidNumber
	}
	return g.callOn(id, func(id C.resend_Str, now C.resend_Moment) error {
		var result C.resend_NothingOrProblem
		if err := g.check(C.resend_try_Guide_change_number(g.heap, g.handle, id, cStr(number), now, &result)); err != nil {
			return err
		}
		return errorIn(result)
	})
}

// Vouch says that a real person is behind an open signup, as after a CAPTCHA. Until its number changes,
// it doesn't wait for a slowed range, and may use the reserves.
func (g *Guide) Vouch(id string) error {
	return g.callOn(id, func(id C.resend_Str, now C.resend_Moment) error {
		var result C.resend_NothingOrProblem
		if err := g.check(C.resend_try_Guide_vouch(g.heap, g.handle, id, now, &result)); err != nil {
			return err
		}
		return errorIn(result)
	})
}

// Enter reports a code that was typed in. Compare it with all of the signup's codes, live or not,
// and pass the messages whose code it equals, which is none for a wrong guess. The number is
// verified only if Enter returns nil.
func (g *Guide) Enter(id string, matches []int) error {
	positions := make([]C.int64_t, len(matches))
	for i, message := range matches {
		positions[i] = C.int64_t(message)
	}
	lent := C.resend_IntSlice{data: unsafe.SliceData(positions), size: C.size_t(len(positions))}

	return g.callOn(id, func(id C.resend_Str, now C.resend_Moment) error {
		var result C.resend_VerdictOrProblem
		if err := g.check(C.resend_try_Guide_enter(g.heap, g.handle, id, lent, now, &result)); err != nil {
			return err
		}
		if result.kind != C.resend_VerdictOrProblem_ok {
			return problemIn(&result.anon0)
		}
		switch *payload[C.resend_Verdict](&result.anon0) {
		case C.resend_Verdict_accepted:
			return nil
		case C.resend_Verdict_expired_code:
			return ErrExpiredCode
		case C.resend_Verdict_canceled_code:
			return ErrCanceledCode
		default:
			return ErrWrongCode
		}
	})
}

// Status returns what a signup's screen should show. It changes no signup, and costs nothing.
func (g *Guide) Status(id string) (status Status, err error) {
	err = g.callOn(id, func(id C.resend_Str, now C.resend_Moment) error {
		var result C.resend_StatusOrProblem
		if err := g.check(C.resend_try_Guide_status(g.heap, g.handle, id, now, &result)); err != nil {
			return err
		}
		if result.kind != C.resend_StatusOrProblem_ok {
			return problemIn(&result.anon0)
		}
		found := payload[C.resend_Status](&result.anon0)
		status = goStatus(found)
		return g.check(C.resend_try_drop_Status(g.heap, found))
	})
	return status, err
}

// ZoneReport returns each zone, in the policy's order, with the cents that count against it now. Like
// Status, it changes nothing but the Guide's time.
func (g *Guide) ZoneReport() (report []ZoneSpending, err error) {
	err = g.call(func(now C.resend_Moment) error {
		var lines C.resend_ZoneSpendingList
		if err := g.check(C.resend_try_Guide_zone_report(g.heap, g.handle, now, &lines)); err != nil {
			return err
		}
		report = goZoneReport(lines)
		return g.check(C.resend_try_drop_ZoneSpendingList(g.heap, &lines))
	})
	return report, err
}

// callOn is call for one signup. An argument that the library rejects would cost the Guide its
// state, so everything is checked on this side first.
func (g *Guide) callOn(id string, f func(id C.resend_Str, now C.resend_Moment) error) error {
	if !utf8.ValidString(id) {
		return fmt.Errorf("%w: the signup's id isn't UTF-8", ErrInvalidArgument)
	}
	return g.call(func(now C.resend_Moment) error { return f(cStr(id), now) })
}

// call gives f the library to itself. It reads the clock under the lock, so times arrive in order.
func (g *Guide) call(f func(now C.resend_Moment) error) error {
	g.mu.Lock()
	defer g.mu.Unlock()
	if g.dead != nil {
		return g.dead
	}
	now, err := cMoment(g.clock())
	if err != nil {
		return err
	}

	// The reason that a call stopped is kept by its thread.
	runtime.LockOSThread()
	defer runtime.UnlockOSThread()
	return f(now)
}

func (g *Guide) check(status C.resend_TryStatus) error {
	if status != C.resend_RETURNED {
		g.dead = fmt.Errorf("%w: %s", ErrBroken, C.GoString(C.resend_stopped()))
	}
	return g.dead
}
