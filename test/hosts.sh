#!/bin/sh
# Builds the library for C++, and runs the C++ tests. It runs in the package's folder.
set -eu

built=dist/test
stet build --lib c skylink.stet -o $built
hosts/cpp/build.sh $built

$built/test_linker

# These fits were checked against Python's statistics.linear_regression.
$built/link_points < hosts/cpp/sample.txt > $built/tracks.txt
diff - $built/tracks.txt <<END
track t=40.000 x=340.08 y=300.03 vx=5.9986 vy=2.5034 rms=0.13 points 0:2 1:2 2:2 6:2 7:2 8:2
track t=40.000 x=892.00 y=644.02 vx=-0.1976 vy=0.1019 rms=0.20 points 0:3 1:3 2:3 6:3 7:3 8:3
END

# README.md's program is its first block of C++.
awk '/^```$/ { exit } is_code; /^```cpp$/ { is_code = 1 }' README.md > $built/readme.cpp
c++ -std=c++17 -I hosts/cpp -I $built $built/readme.cpp \
  $built/skylink_rt.o $built/skylink_try.o $built/libskylink.a -pthread -o $built/readme
[ "$($built/readme)" = '8 points, vx = 15' ]

# A quarter of a pixel a frame.
awk 'BEGIN { for (f = 0; f < 41; f++) print "point", f / 4, 7 "\nend", 10 * f, "clear" }' |
  $built/link_points > $built/slow.txt
grep -qx 'slow t=.* y=7.00 vx=0.0250 vy=0.0000 rms=0.00 points 0:0 .* 40:0' $built/slow.txt
[ $(wc -l < $built/slow.txt) = 1 ]

# The second track is from the end of the input.
awk 'BEGIN { for (f = 0; f < 18; f++) print "point", 50 * f, 100 "\nend", 10 * f, "clear"; print "now" }' |
  $built/link_points > $built/now.txt
diff - $built/now.txt <<END
track t=35.000 x=175.00 y=100.00 vx=5.0000 vy=0.0000 rms=0.00 points 0:0 1:0 2:0 3:0 4:0 5:0 6:0 7:0
track t=125.000 x=625.00 y=100.00 vx=5.0000 vy=0.0000 rms=0.00 points 8:0 9:0 10:0 11:0 12:0 13:0 14:0 15:0 16:0 17:0
END

expect_refusal() {
  status=0
  message=$(printf "$1" | $built/link_points 2>&1) || status=$?
  [ "$status: $message" = "1: $2" ] || { echo "for $1, got $status: $message"; exit 1; }
}

usage='expected `point X Y`, `end TIME clear|cloudy` or `now`'
expect_refusal 'point 1\n' "line 1: $usage"
expect_refusal 'point 1 2 3\n' "line 1: $usage"
expect_refusal 'point  512.251300.75\n' "line 1: $usage"
expect_refusal '\nend 5 foggy\n' "line 2: $usage"
expect_refusal 'end 5clear\n' "line 1: $usage"
expect_refusal 'now 5\n' "line 1: $usage"
expect_refusal 'point 1 2\nnow\nend 5 clear\n' "line 2: points were pushed, but their frame wasn't ended"
expect_refusal 'end 5 clear\nend 5 clear\n' "line 2: the frame's time isn't later than the one before"
expect_refusal 'point 1 2\n' "line 1: points were pushed, but their frame wasn't ended"

# Short clouds, with no request and with one after every frame, and then a cloud of nearly three hours,
# whose specks once made false tracks.
$built/test_night 500 20 &
short_clouds=$!
$built/test_night 300 20 1 &
requests=$!
night_status=0
$built/test_night 1500 1000 || night_status=$?
wait $short_clouds || night_status=$?
wait $requests
exit $night_status
