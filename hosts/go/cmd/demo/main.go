// Demo plays one awkward signup, a day of bots, and a real person among them, on a pretend clock with
// pretend carriers.
package main

import (
	"errors"
	"fmt"
	"log"
	"time"

	"resend"
)

type demo struct {
	service
	now time.Time
	// sent and sentCodes are what the carriers were given.
	sent      []resend.Order
	sentCodes []string
	// bea is the only signup that can solve a CAPTCHA.
	bea string
}

func main() {
	policy := resend.DefaultPolicy()
	policy.Routes = []resend.Route{
		{Carrier: "acme", Channel: resend.Text, Prefix: "+", PriceCents: 2},
		{Carrier: "bolt", Channel: resend.Text, Prefix: "+", PriceCents: 3},
		{Carrier: "acme", Channel: resend.Voice, Prefix: "+1", PriceCents: 10},
	}
	policy.Zones = []resend.Zone{{Prefix: "+882", AllowanceCents: 500, ReserveCents: 100}}

	d := &demo{now: time.Date(2027, 1, 1, 9, 0, 0, 0, time.UTC)}
	guide, err := resend.NewWithClock(policy, func() time.Time { return d.now })
	must(err)
	defer guide.Close()

	d.guide, d.codes = guide, map[string]map[int]string{}
	d.carry = func(order resend.Order, code string) error {
		d.sent, d.sentCodes = append(d.sent, order), append(d.sentCodes, code)
		return nil
	}
	d.challenge = func(id string) bool {
		if id != d.bea {
			return false
		}
		d.say("She's shown a CAPTCHA", "solved")
		return true
	}

	d.awkwardSignup()
	d.dayOfBots()
	d.personAmongBots()
}

func (d *demo) awkwardSignup() {
	ann := d.begin("+1 415 555 0132")
	d.press(ann, 0, "Ann mistypes her number", resend.Text)

	must(d.guide.ChangeNumber(ann, "+1 415 555 0123"))
	d.press(ann, 15, "She corrects it", resend.Text)
	d.enter(ann, 5, "The first code is tried", d.sentCodes[0])
	d.press(ann, 5, "Nothing has come, so she resends", resend.Text)
	d.press(ann, 20, "The countdown ends", resend.Text)

	must(d.guide.Receipt(ann, 2, false))
	d.press(ann, 3, "That text fails, so she takes a call", resend.Voice)
	d.enter(ann, 10, "The slow text arrives after all", d.sentCodes[1])

	status, err := d.guide.Status(ann)
	must(err)
	fmt.Printf("Her signup is %s, and cost %d cents.\n", status.State, status.SpentCents)
}

func (d *demo) begin(number string) string {
	id, err := d.start(number)
	must(err)
	return id
}

func (d *demo) press(id string, seconds time.Duration, story string, channel resend.Channel) {
	d.now = d.now.Add(seconds * time.Second)
	if err := d.sendCode(id, channel); err != nil {
		d.say(story, err)
		return
	}
	order := d.sent[len(d.sent)-1]
	d.say(story, fmt.Sprintf("%s to %s by %s", channel, order.To, order.Route.Carrier))
}

func (d *demo) enter(id string, seconds time.Duration, story, code string) {
	d.now = d.now.Add(seconds * time.Second)
	if err := d.checkCode(id, code); err != nil {
		d.say(story, err)
		return
	}
	d.say(story, "accepted")
}

func (d *demo) say(story string, outcome any) {
	fmt.Printf("%s  %-38s %v\n", d.now.Format(time.TimeOnly), story, outcome)
}

func (d *demo) dayOfBots() {
	const bots = 8_640
	d.sent, d.sentCodes = nil, nil
	for i := range bots {
		d.now = d.now.Add(10 * time.Second)
		id := d.begin(fmt.Sprintf("+88212340%04d", i))
		var hold *resend.Hold
		if err := d.sendCode(id, resend.Text); !errors.As(err, &hold) {
			must(err)
		}
	}

	var cents int64
	for _, order := range d.sent {
		cents += order.Route.PriceCents
	}
	fmt.Printf("In a day, bots in one range ask for %d texts. They get %d, for %d cents.\n", bots, len(d.sent), cents)
}

func (d *demo) personAmongBots() {
	d.bea = d.begin("+882 1234 09999")
	status, err := d.guide.Status(d.bea)
	must(err)
	d.say("Bea signs up in the bots' range", status.Text)
	d.press(d.bea, 0, "She's vouched for", resend.Text)
	d.enter(d.bea, 20, "She enters her code", d.sentCodes[len(d.sentCodes)-1])

	report, err := d.guide.ZoneReport()
	must(err)
	for _, line := range report {
		fmt.Printf("The zone %s has used %d of its %d cents.\n", line.Zone.Prefix, line.SpentCents, line.Zone.AllowanceCents)
	}
}

func must(err error) {
	if err != nil {
		log.Fatal(err)
	}
}
