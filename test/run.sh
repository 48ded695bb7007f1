#!/bin/sh
# Runs the built program, $PROGRAM, with its C module, on a real file and a real pipe.
set -eu

cat > in <<'END'
{"screens": [{"name": "lid", "usable": {"x": 0, "y": 0, "width": 100, "height": 50}}],
 "windows": [{"name": "mail", "frame": {"x": 900, "y": 0, "width": 10, "height": 10}}]}
END
"$PROGRAM" in > out
grep -q '^mail  *100x50 at 0,0' out
cat in | "$PROGRAM" | diff out -

code=0
"$PROGRAM" missing 2> err || code=$?
test "$code" = 2
grep -q 'no such file or folder' err

if test -e /dev/full; then
  code=0
  "$PROGRAM" in > /dev/full 2> err || code=$?
  test "$code" = 3
  grep -q '^retile: the output is incomplete' err
fi
