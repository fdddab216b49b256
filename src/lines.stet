// Splits the input into lines and fields as it arrives.
//
// A line may be of any length, so only as much of it is kept as can affect its answer. Each of
// these bounds is past all that any command accepts, so a line that's cut is refused as it would
// be whole.
import ./fields { ends_in_field, fields, value_of, without_final_return }

pub const kept_name_bytes = 9
pub const kept_arguments = 6
pub const huge = 1_000_000_000

// `huge` stands for itself and every greater number.
pub type Number = Int where 0 <= it <= huge

// The name is the first field. An argument is none if it isn't a number.
pub data Line { name: List<u8> = [], arguments: List<Number?> = [] }

pub fn Line.is_blank_or_comment(self) -> Bool { @name.is_empty() or @name[0] == '#' }

// Says that the line has the fields of this text, as far as they're kept.
spec fn Line.is_read_from(self, text: [u8]) -> Bool {
  all = fields(text)
  name = all.first() else return @name.size == 0 and @arguments.size == 0
  @name == name[..min(name.size, kept_name_bytes)]
    and @arguments.size == min(all.size - 1, kept_arguments)
    and every at, argument in @arguments { stands_for(argument, all[at + 1]) }
}

spec fn stands_for(argument: Number?, field: [u8]) -> Bool {
  value = value_of(field) else return argument is none
  argument is some(number) and number == min(value, huge)
}

type Position = between_fields | in_name | in_argument | past_kept_arguments

pub type Scanner {
  line: Line,
  position: Position,
  // Whether a CR belongs to a field depends on the next byte, which may be in the next chunk.
  has_pending_return: Bool,
}
  claim if @position is :in_argument { not @line.arguments.is_empty() }

// Says that the scanner is as it should be when this text has come since the last LF.
spec fn Scanner.has_read(self, text: [u8]) -> Bool {
  @has_pending_return == (text.last() == '\r') and @has_added(without_final_return(text))
}

spec fn Scanner.has_added(self, text: [u8]) -> Bool {
  @line.is_read_from(text) and @position == position_after(text)
}

spec fn position_after(text: [u8]) -> Position {
  if not ends_in_field(text) { return :between_fields }
  if fields(text).size == 1 { return :in_name }
  if fields(text).size <= 1 + kept_arguments { :in_argument } else { :past_kept_arguments }
}

pub fn Scanner.new() -> Scanner {
  claim result.has_read([])

  Scanner { line: Line {}, position: :between_fields, has_pending_return: false }
}

// Passes on each line that ends in this chunk.
pub fn Scanner.feed<E>(edit self, chunk: [u8], handle: fn(Line) fails E) {
  for byte in chunk {
    if byte == '\n' { handle(@end_line()) } else { @continue_line(byte) }
  }
}

// Returns what came after the last LF, which may be blank.
pub fn Scanner.finish(take self) -> Line {
  claim every text: List<u8> {
    if (old self).has_read(text) { result.is_read_from(text) }
  }

  if @has_pending_return { @add('\r') }
  @line
}

fn Scanner.end_line(edit self) -> Line {
  claim every text: List<u8> {
    if (old self).has_read(text) { result.is_read_from(without_final_return(text)) }
  }

  claim @has_read([])

  replace(edit self, Scanner.new()).line
}

fn Scanner.continue_line(edit self, byte: u8) {
  claim every text: List<u8> {
    if (old self).has_read(text) { @has_read(text + [byte]) }
  }

  if @has_pending_return { @add('\r') }
  @has_pending_return = byte == '\r'
  if byte != '\r' { @add(byte) }
}

fn Scanner.add(edit self, byte: u8) {
  claim every text: List<u8> {
    if (old self).has_added(text) { @has_added(text + [byte]) }
  }

  if byte == ' ' {
    @position = :between_fields
    return
  }

  if @position is :between_fields { @start_field() }
  match @position {
    :in_name => if @line.name.size < kept_name_bytes { @line.name.push(byte) }
    :in_argument => {
      edit argument = @line.arguments[@line.arguments.size - 1]
      argument = append_digit(argument, byte)
    }
    :between_fields | :past_kept_arguments => {}
  }
}

fn Scanner.start_field(edit self) {
  if @line.name.is_empty() {
    @position = :in_name
  } else if @line.arguments.size < kept_arguments {
    @line.arguments.push(0)
    @position = :in_argument
  } else {
    @position = :past_kept_arguments
  }
}

fn append_digit(number: Number?, byte: u8) -> Number? {
  value = try number
  digit = try byte.to_digit(10)
  min(value * 10 + Int(digit), huge)
}
