#!/bin/sh
set -e

# Builds the library, and runs its C++ callers. It runs in the package's folder.

stet build --lib c contacts.stet -o dist/c

compile() {
  name=$1
  shift
  c++ -std=c++17 -O2 -Wall -Wextra -Werror -Idist/c "$@" "hosts/cpp/$name.cpp" \
    dist/c/libcontacts.a -pthread -o "dist/$name"
}

# A fused multiply-add would round the reference's distances differently from the library's.
compile tests -ffp-contract=off
dist/tests

compile no_memory
dist/no_memory

compile demo
dist/demo > dist/demo.txt
diff hosts/cpp/demo.expected dist/demo.txt
