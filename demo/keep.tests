import server/scenarios { check_all_or_nothing, run_command }

test "each run has the chunks of the runs before it" with scenarios {
  scenarios.run(main, autostart: false, () => {
    expect run_command("a b").stdout == "2 chunks\n"
    expect run_command("b c").stdout == "3 chunks\n"
    expect run_command("").stdout == "3 chunks\n"
  })
}

test "a kill, a power loss or a failing disk leaves all of a run's chunks or none" with scenarios {
  scenarios.run(main, autostart: false, () => {
    if each(false, true) { expect run_command("a").stdout == "1 chunks\n" }
    check_all_or_nothing("b c", reads: [""])
  })
}
