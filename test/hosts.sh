#!/bin/sh
# Builds the library for Go, and runs the Go tests against it.
set -eu

reference="$PWD/tmp/reference"
mkdir -p tmp
stet build --dev hosts/go/testdata/reference.stet -o "$reference"
stet build --lib c relief.stet -o hosts/go/lib
cd hosts/go
go vet ./...
go test -count=1 . -reference "$reference"
go test -count=1 ./cmd/...
