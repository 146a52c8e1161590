#!/bin/sh
# Tests the output and exit codes of the built program, $PROGRAM. It runs in an empty folder.
set -eu

# Runs a command, saves what it prints in the files out and err, and checks its exit code.
expect_exit() {
  expected_code=$1
  shift
  code=0
  "$@" > out 2> err || code=$?
  if [ "$code" != "$expected_code" ]; then
    echo "$*: expected exit code $expected_code, but got $code: $(cat err)"
    exit 1
  fi
}

expect_text() {
  grep -qF -- "$2" "$1" || { echo "expected '$2' in $1, but got: $(cat "$1")"; exit 1; }
}

cat > events.csv <<END
timestamp,event,user_id,anonymous_id
2020-03-02 09:00,visit,,d1
2020-03-02 09:05,signup,ann,d1
END
expect_exit 0 "$PROGRAM" events.csv visit signup --within 7d
expect_text out '1 person started: 1 completed (100%)'

cat events.csv | "$PROGRAM" - visit signup --within 7d > piped
diff out piped

# Four warnings come together, each on its own line, and after the report even in one stream.
cat > doubtful.csv <<END
timestamp,event,user_id,title
2020-03-02 09:00,visit,0,"My first
2020-03-02 09:05,signup,ann,iPad 11"
2020-04-06 09:00,visit,bob,Home
END
expect_exit 0 "$PROGRAM" doubtful.csv visit signup --within 7d
for text in '"signup"' 'line 2 ' '--as-of' '--signed-out'; do expect_text err "$text"; done
[ "$(grep -c '^funnel: warning: ' err)" = 4 ]
"$PROGRAM" doubtful.csv visit signup --within 7d > both 2>&1
cat out err | diff - both

if [ -c /dev/full ]; then
  expect_exit 3 sh -c '"$PROGRAM" events.csv visit signup --within 7d > /dev/full'
  expect_text err 'the output is incomplete'
fi

echo 'soon,visit,,d2' >> events.csv
expect_exit 1 "$PROGRAM" events.csv visit signup --within 7d
expect_text err 'line 4'

expect_exit 2 "$PROGRAM" missing visit --within 7d
expect_text err 'no such file or folder'

expect_exit 0 "$PROGRAM" --help
expect_text out usage
