#!/bin/sh
# A program proves for itself the package's claims that its calls rest on, and without proofs/found.
# This one makes every call. slow/importers.sh goes on to releases and the published archive.
set -eu
package=$PWD
work=$(mktemp -d)
trap 'rm -rf "$work"' EXIT

stet new "$work/app" tool empty >/dev/null
cd "$work/app"
stet add "$package" backup/locator >/dev/null
cat >src/main.stet <<'END'
import backup/locator { Location, Locator }

fn main() {
  var index = Locator.reopen(table_capacity: 4, seed: 1, [])
  index.prefetch([0; 32])
  index.put([0; 32], Location { container: 1, offset: 2, length: 3 })
  if index.get([0; 32]) is not none { index.remove([0; 32]) }
  index.merge_stalest_tables(1)
  index.merge_sparse_tables()
  steps = index.save(Map(), _ => [])
  Console.print("{steps.size} steps for {index.stats().chunks} chunks")
}
END
stet prove --thorough
