// How the files are numbered. A save's new logs take the odd numbers after the last manifest, in
// turn. Its own manifest then takes the even number after the first odd one that's still free.

pub const first_manifest_number = 0

// The number tells, so that even a damaged file's kind is known.
pub fn is_manifest(number: Int) -> Bool { number % 2 == 0 }

// The numbers that the next new file may get.
pub type Numbering { pub readonly next_log: Int }

pub fn Numbering.after(manifest_number: Int) -> Numbering {
  Numbering { next_log: manifest_number + 1 }
}

pub fn Numbering.next_manifest(self) -> Int { @next_log + 1 }

// Uses up the next log's number, and returns it.
pub fn Numbering.take_log(edit self) -> ignorable Int { replace(edit @next_log, @next_log + 2) }
