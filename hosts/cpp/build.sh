#!/bin/sh
# Compiles the C++ programs against the library in the given folder, and puts them there too.
set -eu

library=$1
sources=$(dirname "$0")

cc -O2 -c "$library/skylink_rt.c" -o "$library/skylink_rt.o"
cc -O2 -c "$library/skylink_try.c" -o "$library/skylink_try.o"
for source in "$sources"/*.cpp; do
  c++ -std=c++17 -O2 -Wall -Wextra -Werror -I "$library" "$source" \
    "$library/skylink_rt.o" "$library/skylink_try.o" "$library/libskylink.a" -pthread \
    -o "$library/$(basename "$source" .cpp)"
done
