#!/bin/sh
# Pastes each of README.md's two programs into a new project, and proves, releases and runs it. The
# package is added from its folder, and then from its published archive. Run this from the top of
# the package after any change to a claim or a proof, since a program proves them for itself.
set -eu
package=$PWD
work=$(mktemp -d)
trap 'rm -rf "$work"' EXIT

expect() {
  [ "$1" = "$2" ] || { echo "expected '$2', and got '$1'" >&2; exit 1; }
}

# release NAME SOURCE WORD: releases the example that has a main and that word.
release() {
  stet new "$work/$1" tool empty >/dev/null
  cd "$work/$1"
  stet add "$2" backup/locator >/dev/null
  awk -v word="$3" '
    /^```/ { if (code ~ /fn main/ && index(code, word)) printf "%s", code; code = ""; next }
    { code = code $0 "\n" }
  ' "$package/README.md" >src/main.stet
  stet needs --fix >/dev/null  # This lets the second edit its folder.
  stet prove --thorough
  stet release
}

try_both() {
  release "first-$1" "$2" Locator.new
  expect "$(out/main)" "container 7, offset 4096
0 chunks"

  release "keep-$1" "$2" chunk-index
  expect "$(out/main a b c)" "3 chunks"
  expect "$(out/main c d)" "4 chunks"
}

try_both folder "$package"

# Publishing writes package.proved in the package's folder, so it's done in a copy.
cp -R "$package" "$work/locator"
cd "$work/locator"
stet publish "$work/published" 1.0.0 2>&1 | tee "$work/report"

# That has tried every claim for any importer, and not just those that the two examples need.
grep -q "Programs that trust locator will assume its claims" "$work/report"
try_both archive "$work"/published/*.tar
