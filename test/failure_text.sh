#!/bin/sh
# A tester's failed test has to print what README.md says that it does.
set -eu

mkdir -p tmp
trap 'rm -f tmp/failure_text.stet' EXIT

# Runs a test with this last line, where five records are missing and five are surplus.
failure_of() {
  cat >tmp/failure_text.stet <<END
import ties { Query }

data Player { name: Text, team: Text, score: Int }

test "the wrong team" {
  query = Query.of(List.filled_by(5, n => Player { name: "Ann", team: "red", score: n }))
  returned = List.filled_by(5, n => Player { name: "Dee", team: "blue", score: n })
  $1
}
END
  ! stet test tmp/failure_text.stet 2>&1
}

wrong() {
  printf '%s:\n%s\n' "$1" "$output"
  exit 1
}

output=$(failure_of 'query.verify(returned)')
printf '%s\n' "$output" | grep -qF '{ is_legal: false, missing: [' || wrong "no raw fields"

output=$(failure_of 'expect "{query.check(returned)}" == "legal"')
printf '%s\n' "$output" | grep -qF 'left: "illegal: 5 missing, 5 surplus, 0 misplaced.' ||
  wrong "no counts"

whole=$(printf '%s\n' "$output" | sed -n 's/^ *whole values: //p')
[ "$(grep -c '^+ .*"Ann".* missing: ' "$whole")" = 5 ] || wrong "not every missing row"
[ "$(grep -c '^- .*"Dee".* surplus: ' "$whole")" = 5 ] || wrong "not every surplus row"

# Runs a test with this last line, where so many alternating values came back sorted.
failure_of_sorted() {
  cat >tmp/failure_text.stet <<END
import ties { Projection }

test "the wrong order" {
  rows = List.filled_by($1, n => n)
  query = Projection.of(rows, n => n % 2).order_by(n => n)
  returned = rows.map(n => n % 2).sorted()
  $2
}
END
  ! stet test tmp/failure_text.stet 2>&1
}

just_failed() {
  printf '%s\n' "$output" | grep -qF 'failed: "the wrong order"' || wrong "it didn't fail"
  if printf '%s\n' "$output" | grep -qF INCONCLUSIVE; then wrong "it's inconclusive"; fi
}

output=$(failure_of_sorted 5000 'query.verify(returned)')
just_failed

# If this one ever just fails, README.md can drop its warning.
output=$(failure_of_sorted 10000 'query.verify(returned)')
printf '%s\n' "$output" | grep -qF "wasn't checked" || wrong "README.md says that it isn't checked"

for size in 10000 100000; do
  output=$(failure_of_sorted $size 'expect "{query.check(returned)}" == "legal"')
  just_failed
  printf '%s\n' "$output" | grep -qF 'left: "illegal: 0 missing, 0 surplus, ' || wrong "no counts"

  output=$(failure_of_sorted $size 'expect query.accepts(returned)')
  just_failed
done
