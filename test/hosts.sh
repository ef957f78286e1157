#!/bin/sh
# Builds the library for Go, and runs the Go tests. It runs in the package's folder.
set -eu

stet build lashbrow.stet --lib c --cancelable -o go/lib
cd go
go vet ./...
go test -race -short -count=1 ./...
