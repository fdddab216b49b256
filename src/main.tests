// These tests run the real main on a simulated machine.
import system { FakeEnv, FakeStdout }
import unix { FakeStderr }
import server/scenarios { CommandResult, becomes_true, run_command, start_command }

fn with_tool(scene: fn()) { scenarios.run(main, autostart: false, scene) }

fn expect_output(input: [u8], output: Str) {
  with_tool(() => {
    expect run_command("", input: input) == CommandResult { stdout: output }
  })
}

test "example: ideal strings give equal temperament" with scenarios {
  expect_output(
    "measure 49 0\ntarget 49\ntarget 40\ntarget 88\ntarget 1\nbeats 37\n",
    """
      ok
      49 0 0.000 440.000
      40 0 0.000 261.626
      88 0 0.000 4186.009
      1 0 0.000 27.500
      37 0.00 0.00 0.00 0.00

      """,
  )
}

test "example: one measurement stretches every octave alike" with scenarios {
  expect_output(
    "measure 49 100\ntarget 49\ntarget 37\ntarget 43\ntarget 25\n",
    """
      ok
      49 100 0.000 440.000
      37 100 -1.212 219.846
      43 100 -0.606 311.018
      25 100 -2.425 109.846

      """,
  )
}

test "example: an octave's beats" with scenarios {
  expect_output("measure 49 100\nbeats 37\n", "ok\n37 0.24 0.09 -0.86 -3.00\n")
}

test "example: keys between and beyond the measured ones" with scenarios {
  expect_output(
    """
      measure 50 205
      measure 40 100
      inharm 45
      inharm 41
      inharm 44
      inharm 30
      inharm 60
      inharm 050
      measure 40 105
      measure 50 0
      inharm 45

      """,
    "ok\nok\n45 153\n41 111\n44 142\n30 100\n60 205\n50 205\nok\nok\n45 53\n",
  )
}

test "example: a second weights row" with scenarios {
  expect_output(
    "measure 1 100\nweights 1 1 0 0 0\nweights 49 0 1 0 0\ntarget 37\ntarget 60\ntarget 61\n",
    "ok\nok\nok\n37 100 -0.260 219.967\n60 100 0.238 830.724\n61 100 1.039 880.528\n",
  )
}

test "example: another reference" with scenarios {
  expect_output(
    """
      ref 49 442000
      measure 20 100
      target 49
      ref 40 261626
      target 40
      ref 12 440000
      ref 49 19999
      target 40

      """,
    """
      ok
      ok
      49 100 0.000 442.000
      ok
      40 100 0.000 261.626
      error range
      error range
      40 100 0.000 261.626

      """,
  )
}

test "example: each kind of refusal" with scenarios {
  expect_output(
    """
      target 49
      measure 49
      measure 49 x
      measure 49 -1
      measure 49 5 5
      measure 89 5
      measure 49 30001
      weights 1 0 0 0 0
      weights 1 101 0 0 0
      tune 4
      beats 77
      beats 76
      table
      table 1

      """,
    """
      error unmeasured
      error missing
      error malformed
      error malformed
      error malformed
      error range
      error range
      error zero
      error range
      error unknown
      error range
      error unmeasured
      error unmeasured
      error malformed

      """,
  )
}

test "example: comments, blank lines, spaces and line ends" with scenarios {
  expect_output(
    "# my piano\r\n\n  measure   49 100  \r\nmeasure 49 x\nmeasure 49 30001\ninharm 49\n"
      + "Measure 49 5\ninharm 88",
    "ok\nerror malformed\nerror range\n49 100\nerror unknown\n88 100\n",
  )
}

test "example: no input" with scenarios { expect_output("", "") }

test "example: any argument is a mistake in usage" with scenarios {
  with_tool(() => {
    for arguments in ["x", "--help", "-", "''"] {
      expect run_command(arguments, input: "measure 49 100\n")
        == CommandResult { exit_code: 2, stderr: "usage\n" }
    }
  })
}

test "bytes that aren't UTF-8 are just part of a field" with scenarios {
  bad: [u8; 2] = [0xff, 0]
  expect_output(
    concat(["\u{feff}table\n", bad, "\ninharm ", bad, "\n# ", bad]),
    "error unknown\nerror unknown\nerror malformed\n",
  )
}

test "a line is answered before the input ends" with scenarios {
  with_tool(() => {
    process = start_command("")
    process.type_text("measure 49 100\ninh")
    expect becomes_true(1s, () => process.stdout() == "ok\n")

    process.type_text("arm 1\n")
    expect becomes_true(1s, () => process.stdout() == "ok\n1 100\n")

    process.close_input()
    expect process.wait_for_exit(1s) == 0
  })
}

test "output that fails ends the run, and the lines already printed stand" with scenarios {
  with_tool(() => {
    process = start_command("")
    process.type_text("measure 49 100\n")
    expect becomes_true(1s, () => process.stdout() == "ok\n")

    process.close_output()
    process.type_text("table\n")
    expect process.wait_for_exit(1s) == 3
    expect (process.stdout(), process.stderr()) == ("ok\n", "io\n")
  })
}

// Input that arrives in these chunks, where none is a read that fails.
shared type ChunkedInput { chunks: List<Text?> = [] }

ChunkedInput is Stdin {
  fn read(edit self, _max_bytes: Int) -> Stdin.read {
    if @chunks.is_empty() { return :closed }
    chunk = @chunks.remove(0) else return :failed(:other)
    :ok(chunk.into_bytes())
  }

  fn read_into(edit self, edit _into: [u8]) -> Stdin.read_into { panic("main reads by chunks") }
  fn open_file(self) -> Stdin.open_file { :stream }
  fn stat_file(self) -> Stdin.stat_file { :stream }
}

fn run_on_chunks(chunks: [Text?]) -> CommandResult {
  var stdout = FakeStdout.new(), stderr = FakeStderr.new()
  exit_code = with Env = FakeEnv.new(),
      Stdin = ChunkedInput { chunks },
      Stdout = edit stdout,
      Stderr = edit stderr {
    main()
  }

  CommandResult { exit_code, stdout: stdout.out.utf8_lossy(), stderr: stderr.bytes.utf8_lossy() }
}

test "wherever reading fails, just the lines that had ended are answered" {
  input = "measure 49 100\r\ninharm 12\ntune\ntarget 49\n"
  answers = ["ok\n", "12 100\n", "error unknown\n", "49 100 0.000 440.000\n"]
  cut = each(1..=input.size)
  arrived = input.first_bytes(cut)
  expect run_on_chunks([arrived, none, "\ninharm 1\n"]) == CommandResult {
    exit_code: 3,
    stdout: answers[..arrived.count("\n")].join(""),
    stderr: "io\n",
  }
}

test "a last line with no LF is answered if the input ends, but not if it fails" {
  expect run_on_chunks(["measure 49 100\ninh", "arm 1"]) == CommandResult { stdout: "ok\n1 100\n" }
  expect run_on_chunks(["measure 49 100\ninh", "arm 1", none])
    == CommandResult { exit_code: 3, stdout: "ok\n", stderr: "io\n" }
}

test "answers that fill several batches are printed once each, in order" {
  tables = 100
  one_table = run_on_chunks(["measure 49 100\ntable\n"]).stdout.trim_prefix("ok\n")
  expect tables * one_table.size > 2 * output_batch_bytes

  var input = "measure 49 100\n", output = "ok\n"
  for at in 0..tables {
    key = at % 88 + 1
    input.add("table\ninharm {key}\n")
    output.add("{one_table}{key} 100\n")
  }

  expect run_on_chunks([input]) == CommandResult { stdout: output }
}
