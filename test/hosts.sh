#!/bin/sh
# Builds the library for C, checks what the demo prints, and runs the C tests. It runs in the
# package's folder.
set -eu

stet build --lib c shunting.stet -o dist/c
compile() {
  cc -O2 -Wall -Wextra -Werror -iquote dist/c "hosts/c/$1.c" dist/c/libshunting.a -pthread -o "dist/$1"
}

compile demo
dist/demo > dist/demo.txt
diff hosts/c/demo.txt dist/demo.txt

compile tests
dist/tests
