#!/bin/sh
# Runs the old Go module's own tests.
set -eu
export GOCACHE="$PWD/go-cache" GOFLAGS=-buildvcs=false
cd "$(dirname "$0")/../roombook"
go test ./...
