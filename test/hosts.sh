#!/bin/sh
# Builds the library, and runs the C programs that call it.
set -eu

stet build --lib c dish.stet -o dist/c

compile() {
  cc -O2 -Wall -Wextra -Werror -iquote dist/c "$1" \
    dist/c/dish_rt.c dist/c/dish_try.c dist/c/libdish.a -pthread -lm -o "$2"
}

compile test/api.c dist/api
dist/api

compile examples/station.c dist/station
dist/station > dist/station.txt
diff test/station.txt dist/station.txt
