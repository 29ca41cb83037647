#!/bin/sh
# Publishes the package to a scratch folder, and checks that its claims are all proved for every
# importer, with none excused. It takes about a minute, so run it by hand after changing a proof.
set -eu
cd "$(dirname "$0")/.."
scratch=$(mktemp -d)
trap 'rm -rf "$scratch"' EXIT

stet publish "$scratch/release" handlers 1.0 > "$scratch/log" 2>&1 || status=$?
cat "$scratch/log"
[ "${status:-0}" = 0 ] || exit 1

if grep -q 'not-assumed' "$scratch/log" ./*.stet; then
  echo "FAILED: programs that trust this release would have to prove its claims again"
  exit 1
fi
