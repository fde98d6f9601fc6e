#!/bin/sh
# A tester's failed test has to print what README.md says that it does.
set -eu

mkdir -p tmp
trap 'rm -f tmp/failure_text.stet' EXIT

# Runs a test with this last line, where five records are missing and five are surplus.
failure_of() {
  cat >tmp/failure_text.stet <<END
import ties { Query }

data Player { name: Text, team: Text, score: Int }

test "the wrong team" {
  query = Query.of(List.filled_by(5, n => Player { name: "Ann", team: "red", score: n }))
  returned = List.filled_by(5, n => Player { name: "Dee", team: "blue", score: n })
  $1
}
END
  ! stet test tmp/failure_text.stet 2>&1
}

wrong() {
  printf '%s:\n%s\n' "$1" "$output"
  exit 1
}

output=$(failure_of 'query.verify(returned)')
printf '%s\n' "$output" | grep -qF '{ is_legal: false, missing: [' || wrong "no raw fields"

output=$(failure_of 'expect "{query.check(returned)}" == "legal"')
printf '%s\n' "$output" | grep -qF 'left: "illegal: 5 missing, 5 surplus, 0 misplaced.' ||
  wrong "no counts"

whole=$(printf '%s\n' "$output" | sed -n 's/^ *whole values: //p')
[ "$(grep -c '^+ .*"Ann".* missing: ' "$whole")" = 5 ] || wrong "not every missing row"
[ "$(grep -c '^- .*"Dee".* surplus: ' "$whole")" = 5 ] || wrong "not every surplus row"
