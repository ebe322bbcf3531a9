#!/bin/sh
# Builds the library for C, checks what README.md's example and the demo print, and runs the C
# tests. It runs in the package's folder.
set -eu

stet build --lib c shunting.stet -o dist/c
compile() {
  cc -O2 -Wall -Wextra -Werror -iquote dist/c "hosts/c/$1.c" dist/c/libshunting.a -pthread -o "dist/$1"
}

# Prints the block of README.md that's marked with this language.
readme_block() {
  sed -n '/^```'"$1"'$/,/^```$/p' README.md | sed '1d;$d'
}

readme_block c | diff - hosts/c/first.c
compile first
dist/first > dist/first.txt
readme_block text | diff - dist/first.txt

compile demo
dist/demo > dist/demo.txt
diff hosts/c/demo.txt dist/demo.txt

compile tests
dist/tests
