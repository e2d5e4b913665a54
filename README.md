# resend

Decides how and when to send a signup code again. A library in Stet, for a service in Go.
