#!/bin/sh
# Tests the output and exit codes of the built program, $PROGRAM. It runs in an empty folder.
set -eu

# Runs a command, saves what it prints in the files out and err, and checks its exit code.
expect_exit() {
  expected_code=$1
  shift
  code=0
  "$@" > out 2> err || code=$?
  if [ "$code" != "$expected_code" ]; then
    echo "$*: expected exit code $expected_code, but got $code: $(cat err)"
    exit 1
  fi
}

expect_text() {
  grep -qF -- "$2" "$1" || { echo "expected '$2' in $1, but got: $(cat "$1")"; exit 1; }
}

cat > bounce.eml <<'END'
Content-Type: multipart/report; report-type=delivery-status; boundary=b

--b
Content-Type: message/delivery-status

Final-Recipient: rfc822; ann@example.com
Action: delayed
Status: 4.4.1
--b--
END
expect_exit 0 "$PROGRAM" bounce.eml
expect_text out '"outcome":"delayed"'

expect_exit 1 "$PROGRAM" < /dev/null
expect_text err 'no delivery report'

expect_exit 2 "$PROGRAM" missing
expect_text err 'no such file or folder'

if [ -w /dev/full ]; then
  expect_exit 3 sh -c '"$PROGRAM" bounce.eml > /dev/full'
  expect_text err 'the output is incomplete'

  { echo 'Date: 8 Dec 2026 09:00 +0000'; cat bounce.eml; } > dated.eml
  expect_exit 3 sh -c '"$PROGRAM" --tally dated.eml > /dev/full'
  expect_text err 'the output is incomplete'
fi

expect_exit 0 "$PROGRAM" --help
expect_text out usage
