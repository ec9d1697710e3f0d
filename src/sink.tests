import server/scenarios { check_all_or_nothing, read_file, run_command }

// Syncs after each piece but the last.
fn save_in_pieces() -> u8 {
  path: Path = "out"
  write_with_early_syncs(
    path,
    4,
    write => for piece in ["first ", "second ", "end"] { write(piece) },
  ) catch e {
    return io.report(3, "{e}")
  }

  0
}

test "with syncs along the way, a file is still saved whole or not at all" with scenarios {
  scenarios.run(save_in_pieces, autostart: false, files: [("out", "old")], () => {
    check_all_or_nothing("")
    expect run_command("").exit_code == 0
    expect read_file("out") == "first second end"
  })
}
