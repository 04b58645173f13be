#!/bin/sh
set -e

# Times the library on large systems. It has its own build, so that it can run beside hosts.sh.

stet build --lib c contacts.stet -o dist/timing
c++ -std=c++17 -O2 -Wall -Wextra -Werror -Idist/timing hosts/cpp/scale.cpp \
  dist/timing/libcontacts.a -pthread -o dist/timing/scale
dist/timing/scale
