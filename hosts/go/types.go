package resend

import (
	"errors"
	"time"
)

// Channel is how a code travels.
type Channel string

const (
	Text  Channel = "text"
	Voice Channel = "voice"
)

// Route is what one carrier charges to reach some numbers by one channel.
type Route struct {
	Carrier string
	Channel Channel
	// Prefix begins the numbers that the route reaches, as in "+44". A "+" alone means all of them.
	// A carrier's longest matching prefix applies.
	Prefix string
	// PriceCents is at least 1. Round a fraction up, so that the allowances cover the real bill.
	PriceCents int64
}

// Zone is a group of ranges, such as a country, that share an allowance.
type Zone struct {
	// A number is in the zone with its longest matching Prefix, and no other, so "+" is the rest of the
	// world. A prefix can't have more digits than a range.
	Prefix string
	// AllowanceCents is the most that the zone may cost in any stretch as long as RangeWindow. So 0
	// blocks it.
	AllowanceCents int64
	// ReserveCents is how much of that only vouched signups may use.
	ReserveCents int64
}

// Policy holds a Guide's settings. Start from DefaultPolicy.
type Policy struct {
	Routes []Route
	// SignupAllowanceCents is the most that one signup may cost, over all its numbers and channels.
	SignupAllowanceCents int64
	// RangeAllowanceCents is the most that one range may cost in any stretch as long as RangeWindow.
	RangeAllowanceCents int64
	RangeWindow         time.Duration
	// Numbers are in the same range if RangeDigits digits match, from the country code on.
	RangeDigits int
	// A number that's in none of the Zones has no such limit.
	Zones []Zone
	// MessagesPerNumber is the most messages that one number may get in any stretch as long as
	// RangeWindow, over all signups and both channels. It's at least 1.
	MessagesPerNumber int
	// Only vouched signups may use the last RangeReserveCents of each range's allowance, and the last
	// NumberReserve of each number's messages. NumberReserve is less than MessagesPerNumber.
	RangeReserveCents int64
	NumberReserve     int
	CodeLifetime      time.Duration
	// A signup expires SignupLifetime after it starts, or with its last code if that's later.
	SignupLifetime  time.Duration
	MaxWrongGuesses int
	// Carriers are rated by the first texts and calls that they were given within the last RatingWindow.
	RatingWindow time.Duration
	// FirstCountdown follows a number's first message. It doubles with each, up to LongestCountdown.
	// A signup's first message to a number also waits this long after any other signup's.
	FirstCountdown   time.Duration
	LongestCountdown time.Duration
	// A request is granted if it comes no more than Grace before the end of the wait that was shown.
	// It's at least 0, and shorter than FirstCountdown.
	Grace time.Duration
	// A call is offered once a text has failed, or has had no receipt for StuckAfter, or once
	// TextsBeforeCall have been sent.
	StuckAfter      time.Duration
	TextsBeforeCall int
	// Within RangeWindow, a range gets UnslowedMessages at full speed, and MessagesPerCompletion more
	// for each finished signup.
	UnslowedMessages      int
	MessagesPerCompletion int
	// After those, the gap between its messages grows by SlowdownStep for each, up to LongestSlowdown.
	SlowdownStep    time.Duration
	LongestSlowdown time.Duration
}

// Order is a message that the service should send now. It has already been charged for.
type Order struct {
	// Message is its position among its signup's messages, from 0. Keep it with the code.
	Message   int
	To        string
	Route     Route
	ExpiresAt time.Time
}

// Reason says why a message can't be sent now.
type Reason string

const (
	SignupClosed    Reason = "signup closed"
	NoCarrier       Reason = "no carrier"
	SignupAllowance Reason = "signup allowance"
	RangeAllowance  Reason = "range allowance"
	ZoneAllowance   Reason = "zone allowance"
	RangeSlowed     Reason = "range slowed"
	Countdown       Reason = "countdown"
	TextsNotStuck   Reason = "texts not stuck"
	NumberLimit     Reason = "number limit"
)

// Hold stands in the way of a message. Request returns one as its error.
type Hold struct {
	Reason Reason
	// Wait is the countdown to show. A request is granted from the policy's Grace before it ends. It's 0
	// if time alone won't help.
	Wait time.Duration
	// VouchingHelps says when to show a CAPTCHA. After Vouch, the request would be granted, or would have
	// a shorter wait, or a wait where now it has none.
	VouchingHelps bool
}

func (h *Hold) Error() string {
	if h.Wait == 0 {
		return "resend: held: " + string(h.Reason)
	}
	return "resend: held for " + h.Wait.String() + ": " + string(h.Reason)
}

// State says whether a signup is still open, or how it ended.
type State string

const (
	Open     State = "open"
	Verified State = "verified"
	Locked   State = "locked"
	Expired  State = "expired"
)

// Status is what a signup's screen should show.
type Status struct {
	State  State
	Number string
	// Vouched says that Vouch has been called since the signup got this number.
	Vouched bool
	// Text and Voice are nil if a request by that channel would be granted now.
	Text, Voice *Hold
	// LiveMessages are the messages whose codes would be accepted now.
	LiveMessages []int
	// ExpiresAt is when the signup ends. A countdown is of no use to it if its grace begins later.
	ExpiresAt   time.Time
	GuessesLeft int
	SpentCents  int64
}

// ZoneSpending is one line of a ZoneReport.
type ZoneSpending struct {
	Zone Zone
	// SpentCents is what counts against the zone now, up to math.MaxInt64. If a restart changed the
	// zones, it may be more than the allowance.
	SpentCents int64
}

// Enter returns one of these for an entry that used up a guess.
var (
	ErrWrongCode    = errors.New("resend: wrong code")
	ErrExpiredCode  = errors.New("resend: that code has expired")
	ErrCanceledCode = errors.New("resend: that code was sent before the number changed")
)

// A call that returns one of these has cost nothing.
var (
	ErrInvalidPolicy   = errors.New("resend: invalid policy")
	ErrInvalidSnapshot = errors.New("resend: invalid snapshot")
	ErrClockBehind     = errors.New("resend: the clock is behind the snapshot")
	ErrInvalidArgument = errors.New("resend: invalid argument")
	ErrInvalidNumber   = errors.New("resend: not an international phone number")
	ErrDuplicateSignup = errors.New("resend: that signup has already started")
	ErrUnknownSignup   = errors.New("resend: no such signup")
	ErrUnknownMessage  = errors.New("resend: no such message")
	ErrSignupVerified  = errors.New("resend: the signup is already verified")
	ErrSignupLocked    = errors.New("resend: too many wrong guesses")
	ErrSignupExpired   = errors.New("resend: the signup has expired")
	ErrClosed          = errors.New("resend: the guide is closed")
)

// ErrBroken means that the library panicked or ran out of memory. The Guide's state is lost, and it
// refuses every later call.
var ErrBroken = errors.New("resend: the guide is broken")
