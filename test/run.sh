#!/bin/sh
# Tests the output and exit codes of the built program, $PROGRAM. It runs in an empty folder.
set -eu

# Runs a command, saves what it prints in the files out and err, and checks its exit code.
expect_exit() {
  expected_code=$1
  shift
  code=0
  "$@" > out 2> err || code=$?
  if [ "$code" != "$expected_code" ]; then
    echo "$*: expected exit code $expected_code, but got $code: $(cat err)"
    exit 1
  fi
}

expect_text() {
  grep -qF -- "$2" "$1" || { echo "expected '$2' in $1, but got: $(cat "$1")"; exit 1; }
}

printf '@chapter free\n雪下了三天三夜，沈青背着师父留下的旧剑，独自走出了白鹿山的山门。\n' > master
: > empty

expect_exit 0 "$PROGRAM" master master
expect_text out 'Findings: none'

expect_exit 1 "$PROGRAM" master empty
expect_text out 'MISSING 32 characters'

# The example in README.md.
example=$(dirname "$0")/../example
expect_exit 1 "$PROGRAM" "$example/master.txt" "$example/store.txt" \
  --equivalents "$example/equivalents.txt" --notices "$example/notices.txt" \
  --earlier "$example/first-edition.txt"
expect_text out '246 characters: 208 present, 1 altered, 37 missing'
expect_text out 'Findings: 1 exposed, 1 missing, 1 altered (1 outdated)'

# The weekly routine in README.md.
check_example() {
  "$PROGRAM" "$example/master.txt" "$example/store.txt" \
    --equivalents "$example/equivalents.txt" --notices "$example/notices.txt" \
    --earlier "$example/first-edition.txt" "$@"
}

printf '// This line has no ending.' > accepted
expect_exit 1 check_example --accepted accepted --entries
{ echo; cat out; } >> accepted
expect_exit 1 check_example --accepted accepted
expect_text out 'Findings: 1 exposed'
expect_text out 'Accepted: 2 findings'

expect_exit 1 check_example --accepted "$example/accepted.txt"
expect_text out 'Findings: 1 exposed, 1 altered (1 outdated)'

expect_exit 2 "$PROGRAM" master absent
expect_text err 'no such file or folder'

expect_exit 0 "$PROGRAM" --help
expect_text out usage
