#!/bin/sh
# Builds the library for Go, and runs the Go tests. It runs in the package's folder.
set -eu

stet build variants.stet --lib c -o go/native
cd go
go vet ./...
go test -race -count=1 ./...

# The race detector's run leaves out the files that are marked !race.
go test -count=1 .
