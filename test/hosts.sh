#!/bin/sh
# Builds the library for C, and runs the callers' tests. It runs in the package's folder.
set -eu

stet build --lib c cartons.stet -o dist/c

# The sanitizers also report any result that a caller or the library fails to free.
compile() {
  cc -O2 -Wall -Wextra -Werror -fsanitize=address,undefined -fno-sanitize-recover=all -iquote dist/c \
    "hosts/c/$1.c" dist/c/cartons_rt.c dist/c/libcartons.a -pthread -o "dist/$1"
}

compile label
sh hosts/c/test_label.sh dist/label

compile test_cartons
dist/test_cartons
