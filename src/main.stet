// Reads operations from standard input, one on each line, and answers them on standard output.
must only panic explicitly

import io
import system { Env }
import ./answers { answer }
import ./lines { Scanner }
import ./tuning { Settings }

// Answers are gathered so that they take few writes, but only up to about this size, since one
// chunk of `table` lines asks for many megabytes.
const output_batch_bytes = 65_536

fn answer_input() {
  var settings = Settings.new(), scanner = Scanner.new(), output = ""
  while io.read_stdin_chunk() is some(chunk) {
    scanner.feed(chunk, line => {
      output.add(answer(edit settings, line))
      if output.size >= output_batch_bytes { flush(edit output) }
    })

    // The user may be waiting for these answers before typing more.
    flush(edit output)
  }

  output.add(answer(edit settings, scanner.finish()))
  flush(edit output)
}

fn flush(edit output: Text) {
  if not output.is_empty() { io.write_stdout(output) }
  output.clear()
}

// The list of ports is all that the program can reach.
fn main() -> u8 uses Env.args, Stdin, Stdout, Stderr {
  if not Env.args().is_empty() {
    io.print_error("usage")
    return 2
  }

  answer_input() catch _ {
    io.print_error("io")
    return 3
  }

  0
}
