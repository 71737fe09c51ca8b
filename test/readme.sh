#!/bin/sh
# Runs each example in README.md, which has to print what README.md says that it does. The way that
# it shows to end a cover has to be the one that tests/cover.tests tries.
set -eu

mkdir -p tmp
scratch=$(mktemp -d tmp/readme_XXXXXX)
trap 'rm -rf "$scratch"' EXIT

awk -v folder="$scratch" '
  /^```stet$/ { file = folder "/example" ++count ".stet"; next }
  /^```text$/ { file = folder "/example" count ".txt"; next }
  /^```$/ { file = "" }
  file { sub("local/fairloads", "fairloads"); print > file }
' README.md

for example in "$scratch"/*.stet; do
  stet run "$example" >"$scratch/printed"
  diff "${example%.stet}.txt" "$scratch/printed"
done

end_cover_in() { sed -n '/^fn end_cover/,/^}/p' "$1"; }

end_cover_in README.md >"$scratch/shown"
end_cover_in tests/cover.tests | diff "$scratch/shown" -
