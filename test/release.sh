#!/bin/sh
# Makes the build that ships. It's held to more than `stet prove` and `stet build` ask: a guard in a
# module that the page imports has to be proved with no help from the longer claims.
out="$PWD/out/"
cd "$(dirname "$0")/.." || exit
exec stet release --no-tests -o "$out"
