#!/bin/sh
# Checks the tracks, time and memory of README.md's ten-hour night, of one twice as long, and of one
# with a request after every frame. It takes about seven minutes, so the gate doesn't run it. Run it from
# the package's folder, on a quiet machine.
set -eu

built=dist/slow
stet build --lib c skylink.stet -o $built
hosts/cpp/build.sh $built

run_night() {
  output=$built/$1.txt
  shift
  $built/test_night "$@" > $output || { cat $output; exit 1; }
  cat $output
}

run_night 3600 3600 20
run_night 7200 7200 20
run_night requests 3600 20 1

grep -q '^5967 ordinary tracks, of which 0 are false' $built/3600.txt
awk '
  /^With slow/ { time = $4; megabytes = $(NF - 1); if (!first) first = megabytes }
  /^Without/ && (time > 2 * $2 || megabytes > 64 || megabytes > 1.1 * first) {
    print "FAILED: " FILENAME " took too much time or memory"
    exit 1
  }
' $built/3600.txt $built/7200.txt $built/requests.txt
