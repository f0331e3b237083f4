#!/bin/sh
# Runs each whole C program in README.md, as it's shown there. It needs the library in dist/c.
set -eu
folder=dist/readme
rm -rf $folder
mkdir $folder

# Each block of C goes to N.c, and a block of text straight after it to N.txt.
awk -v folder=$folder '
  /^```c$/ { file = folder "/" ++count ".c"; next }
  /^```text$/ && NR == end_of_c + 1 { file = folder "/" count ".txt"; next }
  /^```$/ { if (file ~ /\.c$/) end_of_c = NR; file = "" }
  file { print > file }
' README.md

# Expects a program to print the text that's shown after it. Any more arguments go to the compiler.
check() {
  program=${1%.c}
  cc -O2 -Wall -Wextra -Werror -Idist/c "$@" dist/c/libfareline.a -pthread -o "$program"
  "$program" >"$program.out"
  diff "$program.txt" "$program.out"
}

programs=$(grep -l 'int main(' $folder/*.c)
for source in $programs; do
  check "$source"
  check "$source" -fsanitize=address,undefined -fno-sanitize-recover=all dist/c/fareline_rt.c
done

grep -q fareline_Heap $programs || {
  echo "FAILED: README.md has no example with a heap"
  exit 1
}
