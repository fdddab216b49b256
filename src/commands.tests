import ./lines { Scanner }

fn parse_text(text: Str) -> Command {
  var scanner = Scanner.new()
  scanner.feed(text, _ => panic("a test gives just one line"))
  parse(scanner.finish())
}

test "each command, at the ends of its limits" {
  expect parse_text("measure 049 100") == :tuning_change(:measure(49, 100))
  expect parse_text("weights 1 0 0 0 1") == :tuning_change(:weights(1, [0, 0, 0, 1]))
  expect parse_text("weights 88 100 3 2 0") == :tuning_change(:weights(88, [100, 3, 2, 0]))
  expect parse_text("ref 13 20000")
    == :tuning_change(:reference(Reference { key: 13, millihertz: 20_000 }))
  expect parse_text("ref 88 5000000")
    == :tuning_change(:reference(Reference { key: 88, millihertz: 5_000_000 }))
  expect parse_text("inharm 1") == :tuning_query(:inharm(1))
  expect parse_text("target 88") == :tuning_query(:target(88))
  expect parse_text("table") == :tuning_query(:all_targets)
  expect parse_text("beats 1") == :tuning_query(:beats(1))
  expect parse_text("beats 76") == :tuning_query(:beats(76))
}

test "a shift, at the ends of its limits" {
  expect parse_text("sharpen 1 50000") == :tuning_change(:shift(1, 50_000_000))
  expect parse_text("flatten 88 50000") == :tuning_change(:shift(88, -50_000_000))
  expect parse_text(each("sharpen 40 0", "flatten 40 0")) == :tuning_change(:shift(40, 0))
}

test "a shift past its limits is out of range" {
  numbers = each("0 5", "89 5", "40 50001", "40 99999999999999999999")
  expect parse_text("{each("sharpen", "flatten")} {numbers}") fails Refusal.range
}

test "each command of a pitch raise, at the ends of its limits" {
  expect parse_text("reading 1 20000") == :raise_change(:reading(1, 20_000))
  expect parse_text("reading 88 5000000") == :raise_change(:reading(88, 5_000_000))
  expect parse_text("forget 88") == :raise_change(:forget(88))
  expect parse_text("newpass") == :raise_change(:new_pass)
  expect parse_text("overpull 1 0 100")
    == :raise_change(:overpull(1, Overpull { percent: 0, limit_cents: 100 }))
  expect parse_text("overpull 88 50 0")
    == :raise_change(:overpull(88, Overpull { percent: 50, limit_cents: 0 }))
  expect parse_text("pull 88") == :raise_query(:pull(88))
  expect parse_text("pulls") == :raise_query(:all_pulls)
}

test "a command is one of the spec's words exactly" {
  expect parse_text(
    each("tune x", "Table", "tab", "measures 1 1", "reference 49 440000", "1")
  ) fails Refusal.unknown
}

test "a word that only starts with the longest command is unknown" {
  expect parse_text(each("overpulls 1 25 20", "overpulling 1 25 20")) fails Refusal.unknown
}

test "too few fields is reported before one that isn't a number" {
  expect parse_text(
    each("measure x", "weights 1 1 1 x", "ref 49", "inharm", "target", "beats")
  ) fails Refusal.missing
}

test "a malformed line is reported before a number that's out of range" {
  expect parse_text(
    each("table 1", "target 0 0", "ref 0 x", "beats -1", "weights 0 1 1 1 1 1 1 1")
  ) fails Refusal.malformed
}

test "a number just past its limits is out of range" {
  expect parse_text(
    each("inharm 0", "inharm 89", "target 0", "target 89", "beats 0", "beats 77")
  ) fails Refusal.range
  expect parse_text(
    each("ref 12 440000", "ref 89 440000", "ref 49 19999", "ref 49 5000001")
  ) fails Refusal.range
  expect parse_text(
    each("reading 0 430000", "reading 89 430000", "reading 49 19999", "reading 49 5000001")
  ) fails Refusal.range
  expect parse_text(each("forget 0", "forget 89", "pull 0", "pull 89")) fails Refusal.range
  expect parse_text(
    each("overpull 0 25 20", "overpull 89 25 20", "overpull 1 51 20", "overpull 1 25 101")
  ) fails Refusal.range
}

test "weights are checked for range before they're checked for zero" {
  expect parse_text(
    each("weights 0 0 0 0 0", "weights 89 0 0 0 0", "weights 1 0 0 0 101")
  ) fails Refusal.range
  expect parse_text("weights 1 0 0 0 00") fails Refusal.zero
}
