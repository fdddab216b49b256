fn scan(input: [u8], chunk_size: Int = 1000) -> List<Line> {
  var scanner = Scanner.new(), lines = List<Line>()
  for chunk in input.chunks(chunk_size) { scanner.feed(chunk, line => lines.push(line)) }
  lines + [scanner.finish()]
}

fn line(name: [u8], arguments: [Number?] = []) -> Line { Line { name, arguments } }

test "spaces separate fields, and nothing else does" {
  expect scan("  measure   49 100  \n\ntable")
    == [line("measure", [49, 100]), line(""), line("table")]
  expect scan("a\t1 2\t3") == [line("a\t1", [none])]
}

test "any byte but a space or LF is part of its field" {
  byte = u8(each(0..256))
  if byte is ' ' | '\n' { return }

  name = [byte, 'a', byte]
  argument: Number? = if byte.is_digit() { (Int(byte) - 48) * 10 + 1 } else { none }
  expect scan(concat([name, " ", [byte], "1"])) == [line(name, [argument])]
}

test "only a CR just before LF is dropped, even at the end of a chunk" {
  expect scan("a 1\r\nb 2\r\r\n\rc\nd 3\r", each(1..6))
    == [line("a", [1]), line("b", [none]), line("\rc"), line("d", [none])]
}

test "a number is ASCII digits, however many" {
  expect scan("a -1 +1 1.0 1x x1 ١") == [line("a", [none; 6])]
  zeros = "0".repeat(50)
  expect scan("a {zeros} {zeros}49 1{zeros} 1{zeros}x") == [line("a", [0, 49, huge, none])]
}

test "a long line is cut short" {
  expect scan("measurements 1 2 3 4 5 6 7 x\nb 1")
    == [line("measureme", [1, 2, 3, 4, 5, 6]), line("b", [1])]
}

test "a comment's first character, after any spaces, is #" {
  expect scan(each("", "   ", "#", "  #table", "# 1 x"))[0].is_blank_or_comment()
  expect not scan(each("\t", "\t#", "table #"))[0].is_blank_or_comment()
}

test "it doesn't matter where the chunks end" (input: List<u8>) {
  expect scan(input, 1) == scan(input)
}

// Random bytes seldom hold a CR LF or a number, so this input is made of pieces that matter.
table Piece | text: Str {
  space     | " "
  line_feed | "\n"
  carriage  | "\r"
  both_ends | "\r\n"
  word      | "ref"
  number    | " 049"
  digits    | "99999"
}

test "each line is passed on once and in order, as if it had come alone" (pieces: List<Piece>) {
  input = pieces.map(piece => piece.text).join("")
  alone = input.replace("\r\n", "\n").split('\n').map(text => scan(text)[0])
  for chunk_size in [1, 2, 3, 1000] { expect scan(input, chunk_size) == alone }
}
