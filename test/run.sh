#!/bin/sh
# Tests the output and exit codes of the built program, $PROGRAM. It runs in an empty folder.
set -eu

# Runs a command, and checks its exit code and all that it prints.
expect() {
  expected_code=$1
  expected_text=$2
  shift 2
  code=0
  text=$("$PROGRAM" "$@" 2>&1) || code=$?
  if [ "$code" != "$expected_code" ] || [ "$text" != "$expected_text" ]; then
    echo "$*: expected $expected_code and '$expected_text', but got $code and '$text'"
    exit 1
  fi
}

mkdir tables
printf '4,2,-2\n2,10,2\n-2,2,6\n' |
  expect 0 'imported 3 by 3, in tiles of 2 by 2' import - tables/m --tile 2
expect 0 'unfinished: 0 of 4 operations done' status tables/m

printf '1,2\n3,4\n' |
  expect 2 'cholesky: row 2 differs from column 2 (--lower uses just the rows)' import - tables/bad
test "$(ls -A tables)" = m

expect 0 factored factor tables/m
expect 0 "$(printf '2,0,0\n1,3,0\n-1,1,2')" export tables/m

printf '1,1\n1,1\n' | expect 0 'imported 2 by 2, in tiles of 2 by 2' import - singular
expect 1 "impossible at row 2: the matrix isn't positive definite" factor singular
