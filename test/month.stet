// Runs a backup service's month, which checks every answer, at a hundredth of its size.

import ../bench/month

fn main() {
  month.run(count: 200_000, capacity: 50_000, prefetches: true)
}
