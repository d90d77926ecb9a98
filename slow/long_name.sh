#!/bin/sh
# Gives the built program, $PROGRAM, an attribute whose name is one byte too long for a cache. It
# runs in an empty folder. The gate doesn't run it, since the listing alone has 4 GiB.
set -eu

listing() {
  printf 'attributes '
  head -c 4294967296 /dev/zero | tr '\0' a
  echo ':int'
}

code=0
message=$(listing | "$PROGRAM" pack /dev/stdin out.splash 2>&1) || code=$?
echo "exit code $code: $message"
test "$code" = 1
test "$message" = "splash: /dev/stdin: line 1: an attribute's name is too long for a cache"
test -z "$(ls -A)"
