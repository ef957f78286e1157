#!/bin/sh
# Runs and times the four-week searches and the drawn visits in full. It runs in the package's folder.
set -eu

stet build lashbrow.stet --lib c --cancelable -o go/lib
cd go
go test -count=1 -run 'FourWeeks|Drawn' -v .
