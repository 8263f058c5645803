// Runs the benchmark, which checks every answer, at a size where tags match by chance thousands of
// times and positions need more than 16 bits.

import ../bench/main as bench

fn main() { bench.run(count: 2_000_000, capacity: 300_000) }
