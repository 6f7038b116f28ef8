#!/bin/sh
# Adds the library to a new project, as a user would, and runs the example there. Adding it proves
# its guards, which takes over a minute.
set -eu

library=$(cd "$(dirname "$0")/.." && pwd)
scratch=$(mktemp -d)
trap 'rm -rf "$scratch"' EXIT
cd "$scratch"

stet new user tool empty
cd user
stet add "$library" founders/down_round
sed 's|^import down_round|import founders/down_round|' "$library/examples/compare_waivers.stet" \
  > src/main.stet
stet run src/main.stet | grep -F '100% waived: Ann keeps 53.3333%'
