// A header's bytes, from cards that are written as "KEY=VALUE KEY=VALUE".
pub fn encode_words(cards: Str) -> List<u8> {
  encode(cards.words().map(card => {
    (keyword, value) = card.cut('=')
    ("{keyword}", "{value else ""}")
  }))
}

fn header_of(cards: [Str]) -> Header { parse(cards.map(card => card.pad_end(80)).join("")) }

test "values are read without their quotes and comments" {
  header = header_of([
    "NAXIS1  =                 4144 / length of a row",
    "BZERO   = 3.2768D4",
    "OBJECT  = 'C/2023 A3 '         / a comet",
    "COMMENT   NAXIS2 = 5",
    "NAXIS1  = 7",
    "END",
    "LATE    = 1",
  ])

  expect header.integer("NAXIS1") == 4144
  expect header.real("BZERO", 0.0) == 32768.0
  expect header.real("BSCALE", 1.0) == 1.0
  expect header.text("OBJECT") == "C/2023 A3"
  expect header.integer("NAXIS2") fails :missing("NAXIS2")
  expect header.integer("OBJECT") fails :invalid("OBJECT")
  expect not header.has("LATE")
}

test "a real number has to be finite" {
  value = each("", "nan", "inf", "1E999", "twelve")
  expect header_of(["BZERO   = {value}", "END"]).real("BZERO", 0.0) fails :invalid("BZERO")
}

expect header_of(["SIMPLE  = T"]) fails :no_end

test "a written header fills whole blocks, and reads back" {
  (count, size) = each((1, 2880), (35, 2880), (36, 5760))
  bytes = encode(List.filled_by(count, number => ("KEY{number}", "{number}")))
  expect bytes.size == size
  expect bytes.starts_with("KEY0    =                    0 ")
  expect parse(bytes).size == size
  expect parse(bytes).integer("KEY{count - 1}") == count - 1
}
