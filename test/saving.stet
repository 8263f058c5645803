// Saves a million chunks, removes and merges away three in four, and reopens what's left.

import ../bench/saving

fn main() { saving.run(capacity: 250_000) }
