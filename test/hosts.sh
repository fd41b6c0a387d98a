#!/bin/sh
# Builds the library for Go, and runs the Go tests against it.
set -eu

reference="$PWD/tmp/reference"
mkdir -p tmp
stet build --dev hosts/go/testdata/reference.stet -o "$reference"
stet build --lib c relief.stet -o hosts/go/lib
cd hosts/go
go vet ./...
go test -count=1 . -reference "$reference"
go test -count=1 ./cmd/...

# README.md's example has to run as shown, in a module of its own.
cd ../..
block() { sed -n "/^\`\`\`$1\$/,/^\`\`\`\$/p" README.md | sed '1d;$d'; }
rm -rf tmp/example
mkdir tmp/example
block go > tmp/example/main.go
block text > tmp/example/expected
cd tmp/example
go mod init example
go mod edit -require relief@v0.0.0 -replace relief=../../hosts/go
go run . > printed
diff expected printed
