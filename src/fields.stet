// How SPEC.md divides a line into fields, for the claims in lines.stet. Nothing here is cut short.

// The runs of bytes that aren't spaces.
pub spec fn fields(text: [u8]) -> [[u8]] {
  claim every field in result { field.size > 0 }
  claim if ends_in_field(text) { result.size > 0 }

  byte = text.last() else return []
  before = text[..text.size - 1]
  earlier = fields(before)
  if byte == ' ' { return earlier }
  if not ends_in_field(before) { return earlier + [[byte]] }

  last = earlier.size - 1
  earlier.with_item_at(last, earlier[last] + [byte])
}

pub spec fn ends_in_field(text: [u8]) -> Bool { text.last() is some(byte) and byte != ' ' }

// The number that a field spells, however large, or none unless it's all ASCII digits.
pub spec fn value_of(field: [u8]) -> Int? {
  claim if result is some(value) { value >= 0 }

  byte = field.last() else return 0
  earlier = value_of(field[..field.size - 1]) else return none
  if '0' <= byte <= '9' { earlier * 10 + (Int(byte) - Int('0')) } else { none }
}

pub spec fn without_final_return(text: [u8]) -> [u8] {
  if text.last() == '\r' { text[..text.size - 1] } else { text }
}
