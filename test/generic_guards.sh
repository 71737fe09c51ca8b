#!/bin/sh
# An importer's release refuses a guard in generic code if only claims rule it out, though
# `stet prove` accepts it here. Move such an index into a function that isn't generic, and give that
# a `proved require`. slow/importer.sh tries a real release.
set -eu

guards=$(stet check -v --json fairloads.stet 2>/dev/null | grep -oE '"function":"[^"]*","proved":(true|false)')

# The engine has guards that only claims rule out, so finding none means the format has changed.
echo "$guards" | grep -q '"proved":false'

if echo "$guards" | grep -E '"(Roster|Registry|Numbering)[.<][^"]*","proved":false'; then
  echo "generic code has a guard that an importer's release would refuse" >&2
  exit 1
fi
