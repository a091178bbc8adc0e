#!/bin/sh
# On a real disk, the new files are no more open than the old ones, and no link leads out of an image.
set -eu
umask 0

python3 "$(dirname "$0")/../example/make_sample.py" . 200
mode() { python3 -c 'import os, sys; print("%o" % (os.stat(sys.argv[1]).st_mode & 0o777))' "$1"; }

for pair in 600:600 640:640 604:604 444:644 777:666; do
  chmod "${pair%:*}" heap/image.bin heap/image.map
  "$PROGRAM" arrange heap web.trace --out "new$pair" > report
  test "$(mode "new$pair/image.bin")" = "${pair#*:}"
  test "$(mode "new$pair/image.map")" = "${pair#*:}"
done

# Runs arrange, and expects this exit code and no output folder.
refused() {
  code=0
  "$PROGRAM" arrange "$2" web.trace --out "$3" 2> complaint || code=$?
  test "$code" -eq "$1"
  test ! -e "$3"
}

for name in image.bin image.map; do
  cp -R heap "linked-$name"
  ln -sf "../heap/$name" "linked-$name/$name"
  refused 2 "linked-$name" out
done

# The image's files have this mode, and this command runs while a trace is awaited.
stays_private() {
  rm -rf live next old deployed
  cp -R heap live
  cp -R heap next
  chmod "$1" live/*
  chmod 644 next/*
  (exec > slow.trace; eval "$2"; cat web.trace) &
  "$PROGRAM" arrange live slow.trace --out deployed > report
  wait
  test "$(mode deployed/image.bin)" = 600
  test "$(mode deployed/image.map)" = 600
}

mkfifo slow.trace
stays_private 600 'mv live old; mv next live'
stays_private 600 'rm -r live; mv next live'
stays_private 600 'cp -p next/* live'
stays_private 644 'chmod 600 live/*'

refused 3 heap missing/out
test ! -e missing

# A folder may hand its own group down to the new files, and then that's the group that counts.
other=$(python3 -c 'import os; print(max({*os.getgroups(), 33} - {os.getegid()}))')
mkdir team
chmod 640 heap/image.bin heap/image.map
if chgrp "$other" team 2> complaint; then
  chmod 2755 team
  "$PROGRAM" arrange heap web.trace --out team/mine > report
  test "$(mode team/mine/image.bin)" = 600

  cp -R heap theirs
  chgrp -R "$other" theirs
  "$PROGRAM" arrange theirs web.trace --out team/theirs > report
  test "$(mode team/theirs/image.bin)" = 640
  test "$(ls -n team/theirs/image.bin | awk '{ print $4 }')" = "$other"
else
  echo "a second group wasn't tried, as this user has none"
fi

# With an access list, the mode's group bits are only a limit. Here they're for user 33 alone.
chmod 600 heap/image.bin
if python3 -c '
import os, struct
entries = [(1, 6, -1), (2, 4, 33), (4, 0, -1), (16, 4, -1), (32, 0, -1)]
value = struct.pack("<I", 2) + b"".join(struct.pack("<HHi", *entry) for entry in entries)
os.setxattr("heap/image.bin", "system.posix_acl_access", value)' 2> complaint; then
  "$PROGRAM" arrange heap web.trace --out listed > report
  test "$(mode listed/image.bin)" = 600
else
  echo "access lists weren't tried, as this disk has none"
fi
