#!/bin/sh
# On a real disk, the new files are no more open than image.bin, and no link leads out of an image.
set -eu
umask 0

python3 "$(dirname "$0")/../example/make_sample.py" . 200
mode() { python3 -c 'import os, sys; print("%o" % (os.stat(sys.argv[1]).st_mode & 0o777))' "$1"; }

for pair in 600:600 640:640 604:604 444:644 777:666; do
  chmod "${pair%:*}" heap/image.bin
  "$PROGRAM" arrange heap web.trace --out "new$pair" > report
  test "$(mode "new$pair/image.bin")" = "${pair#*:}"
  test "$(mode "new$pair/image.map")" = "${pair#*:}"
done

# Runs arrange, and expects this exit code and no output folder.
refused() {
  code=0
  "$PROGRAM" arrange "$2" web.trace --out "$3" 2> complaint || code=$?
  test "$code" -eq "$1"
  test ! -e "$3"
}

for name in image.bin image.map; do
  cp -R heap "linked-$name"
  ln -sf "../heap/$name" "linked-$name/$name"
  refused 2 "linked-$name" out
done

refused 3 heap missing/out
test ! -e missing
