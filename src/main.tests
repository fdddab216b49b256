// These tests run the real main on a simulated machine, to try its arguments, streams and failures.
// The sessions that show what it answers are in cases/, by subject.
import system { FakeEnv, FakeStdout }
import unix { FakeStderr }
import server/scenarios { CommandResult, becomes_true, run_command, start_command }

fn with_tool(scene: fn()) { scenarios.run(main, autostart: false, scene) }

// Expects a run on this input to print just this output, and to exit with 0.
pub fn expect_output(input: [u8], output: Str) {
  with_tool(() => {
    expect run_command("", input: input) == CommandResult { stdout: output }
  })
}

test "example: any argument is a mistake in usage" with scenarios {
  with_tool(() => {
    for arguments in ["x", "--help", "-", "''"] {
      expect run_command(arguments, input: "measure 49 100\n")
        == CommandResult { exit_code: 2, stderr: "usage\n" }
    }
  })
}

test "a line is answered before the input ends" with scenarios {
  with_tool(() => {
    process = start_command("")
    process.type_text("measure 49 100\ninh")
    expect becomes_true(1s, () => process.stdout() == "ok\n")

    process.type_text("arm 1\n")
    expect becomes_true(1s, () => process.stdout() == "ok\n1 100\n")

    process.close_input()
    expect process.wait_for_exit(1s) == 0
  })
}

test "output that fails ends the run, and the lines already printed stand" with scenarios {
  with_tool(() => {
    process = start_command("")
    process.type_text("measure 49 100\n")
    expect becomes_true(1s, () => process.stdout() == "ok\n")

    process.close_output()
    process.type_text("table\n")
    expect process.wait_for_exit(1s) == 3
    expect (process.stdout(), process.stderr()) == ("ok\n", "io\n")
  })
}

// Input that arrives in these chunks, where none is a read that fails.
shared type ChunkedInput { chunks: List<Text?> = [] }

ChunkedInput is Stdin {
  fn read(edit self, _max_bytes: Int) -> Stdin.read {
    if @chunks.is_empty() { return :closed }
    chunk = @chunks.remove(0) else return :failed(:other)
    :ok(chunk.into_bytes())
  }

  fn read_into(edit self, edit _into: [u8]) -> Stdin.read_into { panic("main reads by chunks") }
  fn open_file(self) -> Stdin.open_file { :stream }
  fn stat_file(self) -> Stdin.stat_file { :stream }
}

fn run_on_chunks(chunks: [Text?]) -> CommandResult {
  var stdout = FakeStdout.new(), stderr = FakeStderr.new()
  exit_code = with Env = FakeEnv.new(),
      Stdin = ChunkedInput { chunks },
      Stdout = edit stdout,
      Stderr = edit stderr {
    main()
  }

  CommandResult { exit_code, stdout: stdout.out.utf8_lossy(), stderr: stderr.bytes.utf8_lossy() }
}

test "wherever reading fails, just the lines that had ended are answered" {
  input = "measure 49 100\r\ninharm 12\ntune\ntarget 49\n"
  answers = ["ok\n", "12 100\n", "error unknown\n", "49 100 0.000 440.000\n"]
  cut = each(1..=input.size)
  arrived = input.first_bytes(cut)
  expect run_on_chunks([arrived, none, "\ninharm 1\n"]) == CommandResult {
    exit_code: 3,
    stdout: answers[..arrived.count("\n")].join(""),
    stderr: "io\n",
  }
}

test "a last line with no LF is answered if the input ends, but not if it fails" {
  expect run_on_chunks(["measure 49 100\ninh", "arm 1"]) == CommandResult { stdout: "ok\n1 100\n" }
  expect run_on_chunks(["measure 49 100\ninh", "arm 1", none])
    == CommandResult { exit_code: 3, stdout: "ok\n", stderr: "io\n" }
}

test "answers that fill several batches are printed once each, in order" {
  tables = 100
  one_table = run_on_chunks(["measure 49 100\ntable\n"]).stdout.trim_prefix("ok\n")
  expect tables * one_table.size > 2 * output_batch_bytes

  var input = "measure 49 100\n", output = "ok\n"
  for at in 0..tables {
    key = at % 88 + 1
    input.add("table\ninharm {key}\n")
    output.add("{one_table}{key} 100\n")
  }

  expect run_on_chunks([input]) == CommandResult { stdout: output }
}
