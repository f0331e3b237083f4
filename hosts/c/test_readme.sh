#!/bin/sh
# Runs the C in README.md, as it's shown there. It needs the library in dist/c.
set -eu
folder=dist/readme
rm -rf $folder
mkdir $folder

# Each block of C goes to N.c, and a block of text straight after it to N.txt.
awk -v folder=$folder '
  /^```c$/ { file = folder "/" ++count ".c"; next }
  /^```text$/ && NR == end_of_c + 1 { file = folder "/" count ".txt"; next }
  /^```$/ { if (file ~ /\.c$/) end_of_c = NR; file = "" }
  file { print > file }
' README.md

# Expects a program to print the text that's shown after it, and to free all that it should.
check() {
  program=${1%.c}
  cc -O2 -Wall -Wextra -Werror -fsanitize=address,undefined -fno-sanitize-recover=all \
    -Idist/c "$1" dist/c/fareline_rt.c dist/c/libfareline.a -pthread -o "$program"
  "$program" >"$program.out"
  diff "$program.txt" "$program.out"
}

with_heap=$(grep -l fareline_Heap $folder/*.c) || {
  echo "FAILED: README.md has no example with a heap"
  exit 1
}
check "$with_heap"
