#!/bin/sh
# Tests the output and exit codes of the built program, $PROGRAM. It runs in an empty folder.
set -e
. "$(dirname "$0")/helpers.sh"

expect_text() {
  grep -qF -- "$2" "$1" || { echo "expected '$2' in $1, but got: $(cat "$1")"; exit 1; }
}

cat > twin.map <<END
source a
rate 1
receiver b
link upper a -> b 1
link lower a -> b 1
fail upper
fail lower
END

expect_exit 0 twin.map
expect_text out 'lower.1  = x1'
expect_text out 'x1 = lower.1'

if [ -w /dev/full ]; then
  code=0
  "$PROGRAM" twin.map > /dev/full 2> err || code=$?
  [ "$code" = 4 ]
  expect_text err 'the output is incomplete'
fi

echo 'fail upper lower' >> twin.map
expect_exit 1 twin.map
expect_text err 'b, fail upper lower: no path leads to it'

expect_exit 2 missing
expect_text err 'no such file or folder'

expect_exit 0 --help
expect_text out usage
expect_text out 'exactly N parts (1 to 256)'
