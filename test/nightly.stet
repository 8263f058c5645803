// Merges 16 sparse tables of 50,000 records, four at a time.

import ../bench/nightly

fn main() { nightly.run(capacity: 50_000) }
