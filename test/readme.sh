#!/bin/sh
# Each example in README.md has to pass as it's shown. Inside the package, only its import differs.
set -eu

mkdir -p tmp
trap 'rm -f tmp/readme_*.stet' EXIT

awk '
  /^```stet$/ { file = "tmp/readme_" ++count ".stet"; next }
  /^```$/ { file = "" }
  file { sub("^import local/ties", "import ties"); print >file }
' README.md

for example in tmp/readme_*.stet; do stet test "$example"; done
