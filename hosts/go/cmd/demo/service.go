package main

import (
	"crypto/rand"
	"crypto/subtle"
	"errors"
	"fmt"
	"math/big"
	"sync"

	"resend"
)

// service is the app's side of the job. It makes and compares the codes, and talks to the carriers.
type service struct {
	guide *resend.Guide
	// carry hands a message to its carrier, which may refuse it.
	carry func(order resend.Order, code string) error
	// challenge shows a CAPTCHA, and says whether it was solved.
	challenge func(id string) bool

	mu sync.Mutex
	// codes has each signup's codes by message. A real service would drop them as signups end.
	codes map[string]map[int]string
}

// start begins a signup, and returns its id. No id is used twice, even across a restart. If one
// were, the earlier signup's codes and late receipts would pass for the new one's.
func (s *service) start(number string) (string, error) {
	id := rand.Text()
	if err := s.guide.Start(id, number); err != nil {
		return "", err
	}
	return id, nil
}

// sendCode handles the buttons "Send code", "Resend" and "Call me".
func (s *service) sendCode(id string, channel resend.Channel) error {
	n, err := rand.Int(rand.Reader, big.NewInt(1_000_000))
	if err != nil {
		return err
	}
	code := fmt.Sprintf("%06d", n)

	order, err := s.request(id, channel)
	if err != nil {
		return err
	}

	// The new code goes beside the earlier ones, since those still work.
	s.mu.Lock()
	if s.codes[id] == nil {
		s.codes[id] = map[int]string{}
	}
	s.codes[id][order.Message] = code
	s.mu.Unlock()

	if refusal := s.carry(order, code); refusal != nil {
		if err := s.guide.Receipt(id, order.Message, false); err != nil {
			return err
		}
		return refusal
	}
	return nil
}

// request asks the Guide for an order. It shows a CAPTCHA only if solving one would help.
func (s *service) request(id string, channel resend.Channel) (resend.Order, error) {
	order, err := s.guide.Request(id, channel)
	var hold *resend.Hold
	if !errors.As(err, &hold) || !hold.VouchingHelps || !s.challenge(id) {
		return order, err
	}
	if err := s.guide.Vouch(id); err != nil {
		return resend.Order{}, err
	}
	return s.guide.Request(id, channel)
}

// checkCode returns nil if the number is now verified. A match isn't enough: the Guide decides.
func (s *service) checkCode(id, typed string) error {
	var matches []int
	s.mu.Lock()
	for message, code := range s.codes[id] {
		if subtle.ConstantTimeCompare([]byte(code), []byte(typed)) == 1 {
			matches = append(matches, message)
		}
	}
	s.mu.Unlock()
	return s.guide.Enter(id, matches)
}
