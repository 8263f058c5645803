// Hands the caller what its files lack. index/save_plan.stet works out the steps.

part of locator

// Returns the steps that bring the files up to date, wherever the last save's steps stopped. Do
// them in order, and have each on the disk before you start the next. `sizes` has the size of each
// file by its number, and `read` returns one file's bytes. It's never asked for a log that's
// in use.
pub fn Locator.save<E>(
  edit self,
  sizes: Map<Int, Int>,
  read: fn(Int) -> List<u8> fails E,
) -> List<SaveStep> fails SaveError | E {
  claim identical(@chunks, old @chunks)
  claim if fails { identical(self, old self) }

  @finish_save(SavePlan.begin(@own_saves, @main.capacity, sizes, read))
}

// This is kept out of `save`, so that its proofs don't depend on the `read` that a caller passes.
fn Locator.finish_save(edit self, take begun: SavePlan) -> List<SaveStep> {
  claim identical(@chunks, old @chunks)

  var plan = begun
  @hand_over_logs(edit plan)
  (steps, own_saves) = plan.finish(@saved_logs())
  @own_saves = own_saves
  steps
}

fn Locator.hand_over_logs(edit self, edit plan: SavePlan) {
  claim identical(@chunks, old @chunks)

  @main.save_logs(edit plan, edit @meter)
  for at in 0..@shrunk.banks.size {
    invariant @shrunk.banks.size == (old @shrunk.banks).size
      and are_lone_tables(@shrunk.banks, @hasher)
    invariant every record: Record {
      copies(@main, @shrunk, record) == copies(old @main, old @shrunk, record)
    }

    @shrunk.banks[at].save_logs(edit plan, edit @meter)
  }

  proof history.thinning_keeps_order(@main, @shrunk, old @main, old @shrunk)
}

// The file of each log that has one, from the oldest to the newest.
fn Locator.saved_logs(self) -> List<SavedLog> {
  @shrunk.join_by_age(
    full_sized: files_of(@main, is_shrunk: false),
    shrunk: @shrunk.banks.flat_map(bank => files_of(bank, is_shrunk: true)),
  )
}

fn files_of(bank: Bank, is_shrunk: Bool) -> List<SavedLog> {
  bank.tables.filter_map(table => SavedLog { file: try table.handed_over, is_shrunk })
}
