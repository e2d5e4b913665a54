package resend

// #include "library.h"
import "C"

import (
	"fmt"
	"math"
	"runtime"
	"time"
	"unicode/utf8"
	"unsafe"
)

var channels = [...]Channel{C.resend_Channel_text: Text, C.resend_Channel_voice: Voice}

var states = [...]State{
	C.resend_State_open:     Open,
	C.resend_State_verified: Verified,
	C.resend_State_locked:   Locked,
	C.resend_State_expired:  Expired,
}

var reasons = [...]Reason{
	C.resend_Reason_signup_closed:    SignupClosed,
	C.resend_Reason_no_carrier:       NoCarrier,
	C.resend_Reason_signup_allowance: SignupAllowance,
	C.resend_Reason_range_allowance:  RangeAllowance,
	C.resend_Reason_zone_allowance:   ZoneAllowance,
	C.resend_Reason_range_slowed:     RangeSlowed,
	C.resend_Reason_countdown:        Countdown,
	C.resend_Reason_texts_not_stuck:  TextsNotStuck,
	C.resend_Reason_number_limit:     NumberLimit,
}

var setupErrors = [...]error{
	C.resend_SetupError_bad_policy:   ErrInvalidPolicy,
	C.resend_SetupError_bad_snapshot: ErrInvalidSnapshot,
	C.resend_SetupError_clock_behind: ErrClockBehind,
}

var problems = [...]error{
	C.resend_Problem_invalid_number:   ErrInvalidNumber,
	C.resend_Problem_duplicate_signup: ErrDuplicateSignup,
	C.resend_Problem_unknown_signup:   ErrUnknownSignup,
	C.resend_Problem_unknown_message:  ErrUnknownMessage,
	C.resend_Problem_signup_verified:  ErrSignupVerified,
	C.resend_Problem_signup_locked:    ErrSignupLocked,
	C.resend_Problem_signup_expired:   ErrSignupExpired,
}

// payload reads a C union, which cgo shows as bytes.
func payload[T, Union any](union *Union) *T { return (*T)(unsafe.Pointer(union)) }

func problemIn[Union any](union *Union) error { return problems[*payload[C.resend_Problem](union)] }

func errorIn(result C.resend_NothingOrProblem) error {
	if result.kind == C.resend_NothingOrProblem_ok {
		return nil
	}
	return problemIn(&result.anon0)
}

// cStr lends text to one call. The text must be UTF-8.
func cStr(s string) C.resend_Str {
	return C.resend_Str{data: (*C.char)(unsafe.Pointer(unsafe.StringData(s))), size: C.size_t(len(s))}
}

// cText lends text that goes inside a struct, until pins is released.
func cText(s string, pins *runtime.Pinner) C.resend_Text {
	lent := cStr(s)
	pins.Pin(lent.data)
	return C.resend_Text{data: lent.data, size: lent.size}
}

func cChannel(channel Channel) (C.resend_Channel, error) {
	for code, known := range channels {
		if channel == known {
			return C.resend_Channel(code), nil
		}
	}
	return 0, fmt.Errorf("%w: unknown channel %q", ErrInvalidArgument, channel)
}

func cDuration(d time.Duration) C.resend_Duration { return C.resend_Duration(d.Microseconds()) }

func cMoment(t time.Time) (C.resend_Moment, error) {
	if year := t.Year(); year < 1 || year > 9999 {
		return 0, fmt.Errorf("%w: the clock says year %d", ErrInvalidArgument, year)
	}
	return C.resend_Moment(t.UnixMicro()), nil
}

func cPolicy(p Policy, pins *runtime.Pinner) (C.resend_Policy, error) {
	// The library counts whole microseconds, and would take a few negative nanoseconds for 0.
	if p.Grace < 0 {
		return C.resend_Policy{}, fmt.Errorf("%w: the grace can't be negative", ErrInvalidPolicy)
	}

	routes := make([]C.resend_Route, len(p.Routes))
	for i, route := range p.Routes {
		channel, err := cChannel(route.Channel)
		if err != nil {
			return C.resend_Policy{}, fmt.Errorf("%w: route %d has an unknown channel", ErrInvalidPolicy, i)
		}
		if !utf8.ValidString(route.Carrier) || !utf8.ValidString(route.Prefix) {
			return C.resend_Policy{}, fmt.Errorf("%w: route %d isn't UTF-8", ErrInvalidPolicy, i)
		}
		routes[i] = C.resend_Route{
			carrier:     cText(route.Carrier, pins),
			channel:     channel,
			prefix:      cText(route.Prefix, pins),
			price_cents: C.int64_t(route.PriceCents),
		}
	}
	pins.Pin(unsafe.SliceData(routes))

	zones := make([]C.resend_Zone, len(p.Zones))
	for i, zone := range p.Zones {
		if !utf8.ValidString(zone.Prefix) {
			return C.resend_Policy{}, fmt.Errorf("%w: zone %d isn't UTF-8", ErrInvalidPolicy, i)
		}
		zones[i] = C.resend_Zone{
			prefix:          cText(zone.Prefix, pins),
			allowance_cents: C.int64_t(zone.AllowanceCents),
			reserve_cents:   C.int64_t(zone.ReserveCents),
		}
	}
	pins.Pin(unsafe.SliceData(zones))

	return C.resend_Policy{
		routes:                  C.resend_RouteList{data: unsafe.SliceData(routes), size: C.size_t(len(routes))},
		signup_allowance_cents:  C.int64_t(p.SignupAllowanceCents),
		range_allowance_cents:   C.int64_t(p.RangeAllowanceCents),
		range_window:            cDuration(p.RangeWindow),
		range_digits:            C.int64_t(p.RangeDigits),
		zones:                   C.resend_ZoneList{data: unsafe.SliceData(zones), size: C.size_t(len(zones))},
		messages_per_number:     C.int64_t(p.MessagesPerNumber),
		range_reserve_cents:     C.int64_t(p.RangeReserveCents),
		number_reserve:          C.int64_t(p.NumberReserve),
		code_lifetime:           cDuration(p.CodeLifetime),
		signup_lifetime:         cDuration(p.SignupLifetime),
		max_wrong_guesses:       C.int64_t(p.MaxWrongGuesses),
		rating_window:           cDuration(p.RatingWindow),
		first_countdown:         cDuration(p.FirstCountdown),
		longest_countdown:       cDuration(p.LongestCountdown),
		grace:                   cDuration(p.Grace),
		stuck_after:             cDuration(p.StuckAfter),
		texts_before_call:       C.int64_t(p.TextsBeforeCall),
		unslowed_messages:       C.int64_t(p.UnslowedMessages),
		messages_per_completion: C.int64_t(p.MessagesPerCompletion),
		slowdown_step:           cDuration(p.SlowdownStep),
		longest_slowdown:        cDuration(p.LongestSlowdown),
	}, nil
}

// DefaultPolicy returns the usual settings. They have no routes, so add yours.
func DefaultPolicy() Policy {
	p := C.resend_default_policy()
	return Policy{
		SignupAllowanceCents:  int64(p.signup_allowance_cents),
		RangeAllowanceCents:   int64(p.range_allowance_cents),
		RangeWindow:           goDuration(p.range_window),
		RangeDigits:           int(p.range_digits),
		MessagesPerNumber:     int(p.messages_per_number),
		RangeReserveCents:     int64(p.range_reserve_cents),
		NumberReserve:         int(p.number_reserve),
		CodeLifetime:          goDuration(p.code_lifetime),
		SignupLifetime:        goDuration(p.signup_lifetime),
		MaxWrongGuesses:       int(p.max_wrong_guesses),
		RatingWindow:          goDuration(p.rating_window),
		FirstCountdown:        goDuration(p.first_countdown),
		LongestCountdown:      goDuration(p.longest_countdown),
		Grace:                 goDuration(p.grace),
		StuckAfter:            goDuration(p.stuck_after),
		TextsBeforeCall:       int(p.texts_before_call),
		UnslowedMessages:      int(p.unslowed_messages),
		MessagesPerCompletion: int(p.messages_per_completion),
		SlowdownStep:          goDuration(p.slowdown_step),
		LongestSlowdown:       goDuration(p.longest_slowdown),
	}
}

func goString(t C.resend_Text) string {
	return string(unsafe.Slice((*byte)(unsafe.Pointer(t.data)), t.size))
}

// goDuration stops at the longest Duration, as Time.Sub does. A window that long, with the grace added,
// would otherwise make a negative wait.
func goDuration(d C.resend_Duration) time.Duration {
	if d > cDuration(math.MaxInt64) {
		return math.MaxInt64
	}
	return time.Duration(d) * time.Microsecond
}

func goSetupError(e *C.resend_SetupError) error {
	return fmt.Errorf("%w: %s", setupErrors[e.kind], goString(*payload[C.resend_Text](&e.anon0)))
}

func goOrder(o *C.resend_Order) Order {
	return Order{
		Message: int(o.message),
		To:      goString(o.to),
		Route: Route{
			Carrier:    goString(o.route.carrier),
			Channel:    channels[o.route.channel],
			Prefix:     goString(o.route.prefix),
			PriceCents: int64(o.route.price_cents),
		},
		ExpiresAt: time.UnixMicro(int64(o.expires_at)),
	}
}

func goHold(h C.resend_Hold) *Hold {
	hold := &Hold{Reason: reasons[h.reason], VouchingHelps: bool(h.vouching_helps)}
	if h.wait.is_some {
		hold.Wait = goDuration(h.wait.value)
	}
	return hold
}

func goStatus(s *C.resend_Status) Status {
	status := Status{
		State:       states[s.state],
		Number:      goString(s.number),
		Vouched:     bool(s.is_vouched),
		ExpiresAt:   time.UnixMicro(int64(s.expires_at)),
		GuessesLeft: int(s.guesses_left),
		SpentCents:  int64(s.spent_cents),
	}
	if s.text.is_some {
		status.Text = goHold(s.text.value)
	}
	if s.voice.is_some {
		status.Voice = goHold(s.voice.value)
	}
	for _, message := range unsafe.Slice(s.live_messages.data, s.live_messages.size) {
		status.LiveMessages = append(status.LiveMessages, int(message))
	}
	return status
}

func goZoneReport(lines C.resend_ZoneSpendingList) (report []ZoneSpending) {
	for _, line := range unsafe.Slice(lines.data, lines.size) {
		zone := Zone{
			Prefix:         goString(line.zone.prefix),
			AllowanceCents: int64(line.zone.allowance_cents),
			ReserveCents:   int64(line.zone.reserve_cents),
		}
		report = append(report, ZoneSpending{zone, int64(line.spent_cents)})
	}
	return report
}
