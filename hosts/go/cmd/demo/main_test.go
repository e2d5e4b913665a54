package main

func Example() {
	main()
	// Output:
	// 09:00:00  Ann mistypes her number                text to +14155550132 by acme
	// 09:00:15  She corrects it                        text to +14155550123 by bolt
	// 09:00:20  The first code is tried                resend: that code was sent before the number changed
	// 09:00:25  Nothing has come, so she resends       resend: held for 20s: countdown
	// 09:00:45  The countdown ends                     text to +14155550123 by acme
	// 09:00:48  That text fails, so she takes a call   voice to +14155550123 by acme
	// 09:00:58  The slow text arrives after all        accepted
	// Her signup is verified, and cost 17 cents.
	// In a day, bots in one range ask for 8640 texts. They get 97, for 219 cents.
	// 09:00:58  Bea signs up in the bots' range        resend: held for 18m20s: range slowed
	// 09:00:58  She's shown a CAPTCHA                  solved
	// 09:00:58  She's vouched for                      text to +882123409999 by acme
	// 09:01:18  She enters her code                    accepted
	// The zone +882 has used 215 of its 500 cents.
}
