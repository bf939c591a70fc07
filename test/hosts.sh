#!/bin/sh
# Builds the library for C, and runs the C tests and the demo. It runs in the package's folder.
set -eu

stet build --lib c nurse.stet -o dist/c

compile() {
  name=$1
  shift
  cc -O2 -Wall -Wextra -Werror -iquote dist/c "$@" dist/c/libnurse.a -pthread -lm -o "dist/$name"
}

compile tests hosts/c/tests.c
dist/tests

# The demo fails unless its curve is complete and smooth.
compile demo hosts/c/demo.c
dist/demo
