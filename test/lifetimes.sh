#!/bin/sh
# Checks, with the address sanitizer, that a loop over a result never reads freed memory.
set -e

out=dist/lifetimes
stet build --lib c interlinear.stet -o $out
cc -fsanitize=address -c $out/interlinear_rt.c -o $out/rt.o
cc -fsanitize=address -c $out/interlinear_try.c -o $out/try.o

# Compiles a program in which RESULT stands for the first argument, and the second is run.
compile() {
  cat >$out/loop.cpp <<END
#include <iostream>
#include "interlinear.hpp"
#define RESULT $1
int main() {
  using namespace interlinear;
  std::string text = R"(\\id A
\\tx go)";
  Notes notes(text);
  const auto &words = notes->stories.data[0].sentences.data[0].words;
  $2
}
END
  c++ -std=c++17 -fsanitize=address -I$out -Ihosts/cpp $out/loop.cpp \
    $out/rt.o $out/try.o $out/libinterlinear.a -pthread -o $out/loop
}

prints() {
  $out/loop >$out/printed
  printf %s "$1" | diff - $out/printed
}

# Takes a call, a loop over its RESULT, and what that should print. The loop has to work if the
# result is kept in a variable. Otherwise the compiler may refuse it.
check() {
  compile kept "auto kept = $1; $2"
  prints "$3"
  if compile "$1" "$2" 2>$out/refusal; then prints "$3"; fi
}

check 'wrap_words(words, 40)' 'for (auto &block : items(*RESULT)) std::cout << view(block.words);' go
check 'write_booklet(notes->stories, 1)' 'for (auto line : items(RESULT->long_lines)) std::cout << line;' 4
check 'Notes(text)' 'for (auto &story : items(RESULT->stories)) std::cout << view(story.title);' A
