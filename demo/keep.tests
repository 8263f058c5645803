import sim
import system { FakeDisk }
import server/scenarios { check_all_or_nothing, main_host, read_file, run_command, write_file }

test "each run has the chunks of the runs before it" with scenarios {
  scenarios.run(main, autostart: false, () => {
    expect run_command("a b").stdout == "2 chunks\n"
    expect run_command("b c").stdout == "3 chunks\n"
    expect run_command("").stdout == "3 chunks\n"
  })
}

test "a kill, a power loss or a failing disk leaves all of a run's chunks or none" with scenarios {
  scenarios.run(main, autostart: false, () => {
    if each(false, true) { expect run_command("a").stdout == "1 chunks\n" }
    check_all_or_nothing("b c", reads: [""])
  })
}

test "a note whose name is a number stops the run, and is left alone" with scenarios {
  scenarios.run(main, autostart: false, () => {
    expect run_command("a b c").stdout == "3 chunks\n"
    write_file("chunk-index/20270109", "my notes")
    stopped = run_command("")
    expect read_file("chunk-index/20270109") == "my notes"
    expect stopped.exit_code == 1 and stopped.stderr.contains("20270109")

    main_host()
      .edit_disk((edit disk) => disk.files.retain((path, _) => not path.ends_with("20270109")))
    expect run_command("d").stdout == "4 chunks\n"
  })
}

test "however a note's name is spelled, the run spares it or names it" with scenarios {
  name = each("2", "3", "7", "-3", "007", "04", "+1", "+5", "20270109", "20270110", "notes")
  has_index = each(false, true)
  scenarios.run(main, autostart: false, () => {
    if has_index { expect run_command("a").stdout == "1 chunks\n" }
    write_file("chunk-index/{name}", "my notes")
    ended = run_command("a b")
    expect read_file("chunk-index/{name}") == "my notes"
    if name is "007" | "04" | "+1" | "+5" | "notes" {
      expect ended.stdout == "2 chunks\n"
    } else {
      expect ended.exit_code == 1 and ended.stderr.contains("file {name} ")
    }
  })
}

fn put_and_save(edit index: Locator, chunk: Str) -> Bool {
  index.put(sha256.sha256(chunk), Location { container: 0, offset: 0, length: 1 })
  save_index(edit index, "index") catch _ { return false }
  true
}

test "whatever a failing disk did to earlier saves, one that finishes survives a power loss"
    with Fs, Disk, FileInfo, FileControl = FakeDisk.new() {
  io.make_folders("index")
  var index = Locator.new(1_000_000, seed: 1), saved_count = 0
  simulate(
    () => for chunk in ["a", "b", "c"] {
      if put_and_save(edit index, chunk) { saved_count = index.stats().chunks }
    }
  )

  if each(false, true) {
    expect put_and_save(edit index, "d")
    saved_count = 4
  }

  Disk.restart(Sim.below(9))
  expect saved_count <= open_index("index").stats().chunks <= index.stats().chunks
}
