#!/bin/sh
# Builds the library for C, and runs the C programs against it. It runs in the package's folder.
set -eu

stet build --lib c fareline.stet -o dist/c

# The sanitizers also catch a result that's never freed, or freed twice.
compile() {
  cc -O1 -g -Wall -Wextra -Werror -fsanitize=address,undefined -fno-sanitize-recover=all \
    -Idist/c "hosts/c/$1.c" dist/c/fareline_rt.c dist/c/libfareline.a -pthread -o "dist/$1"
}

compile explain
sh hosts/c/test_explain.sh dist/explain

compile test_library
dist/test_library

sh hosts/c/test_readme.sh
