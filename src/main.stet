// Reads operations from standard input, one on each line, and answers them on standard output.
must only panic explicitly

import io
import system { Env }
import ./answers { answer }
import ./lines { Scanner }
import ./pitch_raise { PitchRaise }
import ./tuning { Settings }

// Answers are gathered so that they take few writes, but only up to about this size, since one
// chunk of `table` lines asks for many megabytes.
const output_batch_bytes = 65_536

fn answer_input() {
  var settings = Settings.new(), raise = PitchRaise.new(), scanner = Scanner.new(), output = ""
  while io.read_stdin_chunk() is some(chunk) {
    scanner.feed(chunk, line => {
      output.add(answer(edit settings, edit raise, line))
      if output.size >= output_batch_bytes { flush(edit output) }
    })

    // The user may be waiting for these answers before typing more.
    flush(edit output)
  }

  output.add(answer(edit settings, edit raise, scanner.finish()))
  flush(edit output)
}

fn flush(edit output: Text) {
  if not output.is_empty() { io.write_stdout(output) }
  output.clear()
}

// The list of ports is all that the program can reach.
fn main() -> u8 uses Env.args, Stdin, Stdout, Stderr {
  // Exit code 0 means that all the input was read, and that no answer was lost on the way out.
  claim if result == 0 { last io.read_stdin_chunk returned none }
  claim (result == 3) == (io.read_stdin_chunk failed _ or io.write_stdout failed _)

  // Nothing is printed after a failure, so what was printed has no gap in it.
  claim before io.write_stdout(_) {
    not (io.read_stdin_chunk failed _ or io.write_stdout failed _)
  }

  // An argument is a mistake in usage, and then nothing is read or answered.
  claim any Env.args() returned arguments { (result == 2) == (arguments.size > 0) }
  claim if result == 2 {
    io.read_stdin_chunk never called and io.write_stdout never called
  }

  // There's no other exit code, and no way to read or answer that these claims don't see.
  claim result is 0 | 2 | 3
  claim never uses Stdin except [io.read_stdin_chunk]
  claim never uses Stdout except [io.write_stdout]

  if not Env.args().is_empty() {
    io.print_error("usage")
    return 2
  }

  answer_input() catch _ {
    io.print_error("io")
    return 3
  }

  0
}
