module resend

go 1.24
