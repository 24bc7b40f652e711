#!/bin/sh
# Builds the library for C++, and runs the C++ tests. It runs in the package's folder.
set -eu

built=dist/test
stet build --lib c skylink.stet -o $built
hosts/cpp/build.sh $built

$built/test_linker
