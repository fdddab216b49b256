// Splits the input into lines and fields as it arrives.
//
// A line may be of any length, so only as much of it is kept as can affect its answer. Each of
// these bounds is past all that any command accepts, so a line that's cut is refused as it would
// be whole.
const kept_name_bytes = 8
const kept_arguments = 6
const huge = 1_000_000_000

// `huge` stands for itself and every greater number.
pub type Number = Int where 0 <= it <= huge

// The name is the first field. An argument is none if it isn't a number.
pub data Line { name: List<u8> = [], arguments: List<Number?> = [] }

pub fn Line.is_blank_or_comment(self) -> Bool { @name.is_empty() or @name[0] == '#' }

type Position = between_fields | in_name | in_argument | past_kept_arguments

pub type Scanner {
  line: Line,
  position: Position,
  // Whether a CR belongs to a field depends on the next byte, which may be in the next chunk.
  has_pending_return: Bool,
}
  claim if @position is :in_argument { not @line.arguments.is_empty() }

pub fn Scanner.new() -> Scanner {
  Scanner { line: Line {}, position: :between_fields, has_pending_return: false }
}

// Passes on each line that ends in this chunk.
pub fn Scanner.feed<E>(edit self, chunk: [u8], handle: fn(Line) fails E) {
  for byte in chunk {
    if byte == '\n' {
      handle(replace(edit self, Scanner.new()).line)
    } else {
      if @has_pending_return { @add('\r') }
      @has_pending_return = byte == '\r'
      if byte != '\r' { @add(byte) }
    }
  }
}

// Returns what came after the last LF, which may be blank.
pub fn Scanner.finish(take self) -> Line {
  if @has_pending_return { @add('\r') }
  @line
}

fn Scanner.add(edit self, byte: u8) {
  if byte == ' ' {
    @position = :between_fields
    return
  }

  if @position is :between_fields { @start_field() }
  match @position {
    :in_name => if @line.name.size < kept_name_bytes { @line.name.push(byte) }
    :in_argument => {
      edit argument = @line.arguments[@line.arguments.size - 1]
      argument = append_digit(argument, byte)
    }
    :between_fields | :past_kept_arguments => {}
  }
}

fn Scanner.start_field(edit self) {
  if @line.name.is_empty() {
    @position = :in_name
  } else if @line.arguments.size < kept_arguments {
    @line.arguments.push(0)
    @position = :in_argument
  } else {
    @position = :past_kept_arguments
  }
}

fn append_digit(number: Number?, byte: u8) -> Number? {
  value = try number
  digit = try byte.to_digit(10)
  min(value * 10 + Int(digit), huge)
}
