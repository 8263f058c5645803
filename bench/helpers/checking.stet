// Stops a benchmark or a script that gets a wrong result.

// The chunk's number is passed by itself, so that a timed loop builds no text.
pub inline fn check(is_right: Bool, what: Str, chunk: Int? = none) {
  if is_right { return }
  if chunk is some(n) { panic("wrong {what} for chunk {n}") }
  panic("wrong {what}")
}
