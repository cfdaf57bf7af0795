import sim

fn read(line: Str) -> Row? {
  text = concat(["9".repeat(margin - 1), " {line} ", "9".repeat(margin)])
  var scratch = Scratch()
  scratch.read_row(text, margin, margin + line.size)
}

fn plain_read(line: Str) -> Row? {
  words = line.words().list()
  meters = words.filter_map(word => word.to_f32())
  if meters.size == words.size { Row.of(meters) } else { none }
}

test "rows with a fixed count of decimals are read" {
  line = each(
    "7",
    "0 -1 10000 -10000 0000012",
    "135.20 99.99   9999.99 0.00",
    "-0.00 -999.99 1.50",
    "0.1 655.4",
    "1.23456 0.00001",
    "1 ".repeat(99) + "2",
  )
  expect read(line) is not none and read(line) == plain_read(line)
}

test "any other row is left alone" {
  expect read(each("1.5 2", "1 2.5", "1.5 .5", "1.", "1\t2", "1 2-3", "--1", "-", "+1", "1e2"))
    is none
  expect read(each("10001", "-10001", "9999999", "00000001", "-9999.99", "1.234567", "1 é")) is none
}

fn any_number(decimals: Int) -> Text {
  whole = Sim.below(sim.one_of([1, 10, 1000, 10_001]))
  fraction = if decimals == 0 { "" } else { ".{Sim.below(10.pow(decimals)).zero_pad(decimals)}" }
  "{sim.one_of(["", "", "-"])}{whole}{fraction}"
}

test "a row that's read has the numbers that its words have" (count: u8, decimals: u8, slip: u8?) {
  words = List.filled_by(1 + count % 40, _ => any_number(decimals % 4))
  var line = words.join(sim.one_of([" ", "  "])).into_bytes()
  if slip is some(byte) {
    line[Sim.below(line.size)] = sim.one_of([byte, '.', '-', ' ', '/', ':'])
  }

  text = line.utf8_lossy()
  if text.trim().is_empty() { return }
  if read(text.trim()) is some(row) {
    expect plain_read(text) == row
  } else {
    expect slip is not none or words.any(word => word.size > 7) or plain_read(text) is none
  }
}
