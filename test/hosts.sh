#!/bin/sh
# Builds the library, and tests it from C++. It runs in the package's folder.
set -e

out=dist/test
stet build --lib c interlinear.stet -o $out
cc -O2 -c $out/interlinear_rt.c -o $out/rt.o
cc -O2 -c $out/interlinear_try.c -o $out/try.o

compile() {
  c++ -std=c++17 -O1 -Wall -Wextra -Werror -I$out "hosts/cpp/$1.cpp" \
    $out/rt.o $out/try.o $out/libinterlinear.a -pthread -o "$out/$1"
}

compile tests
$out/tests
