#!/bin/sh
# Builds the library for Go, and runs the Go tests. It runs in the package's folder.
set -eu

stet build warmup.stet --lib c -o hosts/go/lib
cd hosts/go
go vet ./...
# cgocheck2 also catches a Go pointer that reaches the library without being pinned.
GOEXPERIMENT=cgocheck2 go test -count=1 ./...
