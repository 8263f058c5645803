// Two indexes that take turns at the same files, and whose saves stop anywhere. A save that
// finishes is what reopening gives, and no other costs an earlier one.

import locator { Location, Locator }
import random { Rng }
import ../index/samples { id, place, seed }
import ./helpers/disk { Disk }
import ./helpers/letters { chunks_in, usual_save }

test "an index that another has saved over is refused until it's reopened" {
  var disk = usual_save().1
  var first = disk.reopen(4, seed), second = disk.reopen(4, seed)
  letters.run(edit first, "F6")
  disk.save(edit first)

  letters.run(edit second, "G7")
  expect disk.save(edit second) fails :other_save
  expect chunks_in(second) == "A1 B2 C3 D4 E5 G7"

  second = disk.reopen(4, seed)
  expect chunks_in(second) == "A1 B2 C3 D4 E5 F6"
  letters.run(edit second, "G7")
  disk.save(edit second)
  expect chunks_in(disk.reopen(4, seed)) == "A1 B2 C3 D4 E5 F6 G7"
}

const chunk_count = 12

type Chunks = Map<Int, Location>

type Writer {
  index: Locator,
  chunks: Chunks = Map(),

  // What it last saw in the files, and what it has tried to put there since.
  known: List<Chunks> = [Map()],

  // Whether the files are as it left them, or as it found them when it was reopened.
  had_last_turn: Bool,
}

type World { capacity: Int, disk: Disk = Disk {}, writers: List<Writer> = [], rng: Rng }

fn World.saved(self) -> Chunks {
  var index = @disk.reopen(@capacity, seed), chunks = Map<Int, Location>()
  for n in 0..chunk_count {
    if index.get(id(n)) is some(location) { chunks[n] = location }
  }

  chunks
}

fn World.new_writer(self) -> Writer {
  Writer { index: Locator.new(@capacity, seed), had_last_turn: @disk.files.is_empty() }
}

fn World.reopened_writer(self) -> Writer {
  chunks = @saved()
  Writer { index: @disk.reopen(@capacity, seed), chunks, known: [chunks], had_last_turn: true }
}

fn World.save(edit self, who: Int, finishes: Bool) {
  before = @saved()
  edit writer = @writers[who]
  steps = @disk.steps_to_save(edit writer.index) catch _ {
    expect not writer.had_last_turn
    return
  }

  // It never replaces a save that it doesn't know of.
  expect writer.known.has(before)
  writer.known = [before, writer.chunks]
  for at, edit each in @writers { each.had_last_turn = at == who }

  done = if finishes {
    for step in steps { @disk.apply(step) }
    steps.size
  } else {
    @disk.stop_at_random(steps, edit @rng)
  }

  after = @saved()
  expect after == @writers[who].chunks or (after == before and done < steps.size)
  if done == steps.size {
    expect @disk.files.size <= @writers[who].index.stats().tables + 1
  }
}

type Capacity = Int where 1 <= it <= 8

test "a finished save is what comes back, and no other costs an earlier one" (
  capacity: Capacity,
  run: u64,
) {
  var world = World { capacity, rng: random.new(run) }
  world.writers = [world.new_writer(), world.new_writer()]
  for time in 0..200 {
    (who, chunk) = (Int(world.rng.below(4) == 0), world.rng.below(chunk_count))
    match world.rng.below(20) {
      0 => world.writers[who] = world.new_writer()
      1..=2 => world.writers[who] = world.reopened_writer()
      3..=4 => world.save(who, finishes: true)
      5..=8 => world.save(who, finishes: false)
      9 => world.writers[who].index.merge_sparse_tables()
      10 => world.writers[who].index.merge_stalest_tables(1)
      11..=13 => {
        edit writer = world.writers[who]
        expect writer.index.remove(id(chunk)) == writer.chunks.swap_remove(chunk)
      }
      else => {
        edit writer = world.writers[who]
        expect writer.index.put(id(chunk), place(time)) == writer.chunks.put(chunk, place(time))
      }
    }
  }
}
