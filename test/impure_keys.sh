#!/bin/sh
# The compiler has to refuse a sort key, a group or a shown value that depends on anything but its row.
set -eu

mkdir -p tmp
status=0

# Checks a program that builds one query.
check() {
  cat >tmp/impure_keys.stet <<END
import ties { ${1%%.*} }

fn main() {
  rows = [0, 0, 2, 3]
  scores = [9, 9, 1, 5]
  var next = 0
  query = $1
  next += 1
  Console.print("{query.accepts([])} {scores[next]}")
}
END
  stet check tmp/impure_keys.stet 2>&1
}

# The second argument is the error that the compiler has to give.
refused() {
  if ! check "$1" | grep -q "error: $2:"; then
    echo "not refused with $2: $1"
    status=1
  fi
}

whole='Query.of(rows)'
shown='Projection.of(rows, row => row % 2)'
for call in "$whole.order_by(row => KEY)" "$shown.order_by(row => KEY)" \
  "$whole.order_by_optional(row => KEY, :last)" "$shown.order_by_optional(row => KEY, :last)" \
  "$whole.cap_per_group(1, row => KEY)" "$shown.cap_per_group(1, row => KEY)" \
  'Projection.of(rows, row => KEY)'; do
  before=${call%KEY*}
  after=${call#*KEY}
  refused "$before{ next += 1; scores[next - 1] + row }$after" capture-edited
  refused "${before}Random.below(9) + row$after" effect-not-allowed
  refused "${before}Clock.now().ms() + row$after" effect-not-allowed

  # It can still look its row up.
  check "${before}scores[row]$after" >/dev/null || { echo "a lookup is refused: $call"; status=1; }
done

rm tmp/impure_keys.stet
exit $status
