#!/bin/sh
# Checks the tracks, time and memory of README.md's ten-hour night, and of one twice as long. It takes
# about five minutes, so the gate doesn't run it. Run it from the package's folder, on a quiet machine.
set -eu

built=dist/slow
stet build --lib c skylink.stet -o $built
hosts/cpp/build.sh $built

for frames in 3600 7200; do
  $built/test_night $frames 20 > $built/$frames.txt || { cat $built/$frames.txt; exit 1; }
  cat $built/$frames.txt
done

grep -q '^5967 ordinary tracks, of which 0 are false' $built/3600.txt
awk '
  /^With slow/ { time = $4; megabytes = $(NF - 1); if (!first) first = megabytes }
  /^Without/ && (time > 2 * $2 || megabytes > 64 || megabytes > 1.1 * first) {
    print "FAILED: " FILENAME " took too much time or memory"
    exit 1
  }
' $built/3600.txt $built/7200.txt
