#!/bin/sh
# Builds the library for Go, and runs the Go tests. It runs in the package's folder.
set -eu

stet build variants.stet --lib c -o go/native
cd go
go vet ./...

# README.md's example has to print what README.md says that it does.
block() { sed -n '/^```'"$1"'$/,/^```$/p' ../README.md | sed '1d;$d'; }
mkdir -p ../tmp
block go > ../tmp/readme.go
go run ../tmp/readme.go > ../tmp/readme.txt
block text | diff - ../tmp/readme.txt

go test -race -count=1 ./...

# The race detector's run leaves out the files that are marked !race.
go test -count=1 .
