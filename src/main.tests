// These tests run the real main on a simulated machine.
import server/scenarios { CommandResult, check_all_or_nothing, read_file, run_command }

// Three frames of 2x2 in which nothing moves.
const still_clip = "azzaazzaazza"

fn with_tool(scene: fn()) {
  scenarios.run(main, autostart: false, files: [("in", still_clip), ("out", "old")], scene)
}

fn refusal(exit_code: Int, message: Str) -> CommandResult {
  CommandResult { exit_code, stderr: "decomb: {message}\n" }
}

test "frames go from a file or a pipe to a file or a pipe" with scenarios {
  with_tool(() => {
    expect run_command("--size 2x2 in out").exit_code == 0
    expect read_file("out") == still_clip
    expect run_command("--size 2x2 - -", input: still_clip).stdout == still_clip
    expect run_command("--size 2x2 - out", input: "").exit_code == 0
    expect read_file("out") == ""
  })
}

test "input that ends inside a frame is refused, and the old output stays" with scenarios {
  with_tool(() => {
    expected = refusal(1, "the input isn't whole frames of 5x2: 2 bytes left over")
    expect run_command("--size 5x2 in out") == expected
    expect run_command("--size 5x2 - out", input: still_clip) == expected
    expect read_file("out") == "old"
  })
}

test "the input is never overwritten" with scenarios {
  with_tool(() => {
    expect run_command("--size 2x2 in ./in") == refusal(2, "OUTPUT is the same file as INPUT")
    expect read_file("in") == still_clip
  })
}

test "bad arguments and missing files have their exit codes" with scenarios {
  with_tool(() => {
    expect run_command("in out").exit_code == 2
    expect run_command("--size 2x1 in out").stderr.contains("must be WIDTHxHEIGHT")
    expect run_command("--size 2x2 missing out")
      == refusal(2, "can't read the input: \"missing\": no such file or folder")
    expect run_command("--size 2x2 in missing/out").exit_code == 3
  })
}

test "whatever fails, the output is the old file or the whole new one" with scenarios {
  with_tool(() => check_all_or_nothing("--size 2x2 in out"))
}
