#!/bin/sh
# README.md's example is hosts/cpp/example.cpp, and it prints what README.md shows.
set -eu
. test/common.sh

# Prints README.md's first block in this language.
first_block() { sed -n "/^\`\`\`$1\$/,/^\`\`\`\$/p" README.md | sed '1d; /^```$/,$d'; }

first_block cpp | diff hosts/cpp/example.cpp -

build_library
build_caller hosts/cpp/example.cpp
$out/example > $out/printed.txt
first_block text | diff - $out/printed.txt
