#!/bin/sh
# A sort key or a group that depends on anything but its row has to be refused by the compiler.
set -eu

mkdir -p tmp
status=0

# Checks a program that makes one call on a query.
check() {
  cat >tmp/impure_keys.stet <<END
import ties { Query }

fn main() {
  scores = [9, 9, 1, 5]
  var next = 0
  query = Query.of([0, 0, 2, 3]).$1
  next += 1
  Console.print("{query.accepts([])} {scores[next]}")
}
END
  stet check tmp/impure_keys.stet 2>&1
}

# The second argument is the error that the compiler has to give.
refused() {
  if ! check "$1" | grep -q "error: $2:"; then
    echo "not refused with $2: $1"
    status=1
  fi
}

for call in 'order_by(row => KEY)' 'order_by_optional(row => KEY, :last)' \
  'cap_per_group(1, row => KEY)'; do
  before=${call%KEY*}
  after=${call#*KEY}
  refused "$before{ next += 1; scores[next - 1] + row }$after" capture-edited
  refused "${before}Random.below(9) + row$after" effect-not-allowed
  refused "${before}Clock.now().ms() + row$after" effect-not-allowed

  # It can still look its row up.
  check "${before}scores[row]$after" >/dev/null || { echo "a lookup is refused: $call"; status=1; }
done

rm tmp/impure_keys.stet
exit $status
