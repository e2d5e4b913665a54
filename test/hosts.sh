#!/bin/sh
# Builds the library for Go, and runs the Go tests against it.
set -e

stet build resend.stet --lib c -o hosts/go/lib
cd hosts/go
go vet ./...
go test -race -count=1 ./...
go test -count=1 -run TestLoadOnAFullZone . -signups 1000000
