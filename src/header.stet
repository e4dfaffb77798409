// FITS headers, which are cards of 80 bytes that end with END and are padded to a whole block.

pub const block_bytes = 2880
const card_bytes = 80
const keyword_bytes = 8

pub type HeaderError = no_end | missing(Text) | invalid(Text)

pub fn HeaderError.message(self) -> Text {
  match self {
    :no_end => "its header is cut short"
    :missing(keyword) => "its header has no {keyword}"
    :invalid(keyword) => "its header has an invalid {keyword}"
  }
}

pub type Header {
  values: Map<Text, Text>,
  pub readonly size: Size,  // in bytes, with the padding
}

// Reads the header at the start of `bytes`. If a keyword is repeated, its first value counts.
pub fn parse(bytes: [u8]) -> Header {
  var values = Map<Text, Text>()
  for number in 0..bytes.size / card_bytes {
    end = (number + 1) * card_bytes
    card = bytes[end - card_bytes..end]
    keyword = card[..keyword_bytes].trim().utf8_lossy()
    if keyword == "END" { return Header { values, size: end.round_up(block_bytes) } }

    if card[keyword_bytes..].strip_prefix("=") is some(field) and not values.has(keyword) {
      values[keyword] = value_in(field.trim()).utf8_lossy()
    }
  }

  fail HeaderError.no_end
}

// Drops a field's comment, and a string's quotes. No string that we use has a quote inside it.
fn value_in(field: [u8]) -> [u8] {
  if field.strip_prefix("'") is some(quoted) { return quoted.cut('\'').0.trim() }
  field.cut('/').0.trim()
}

pub fn Header.text(self, keyword: Str) -> Text? { @values.get(keyword) }

pub fn Header.has(self, keyword: Str) -> Bool { @values.has(keyword) }

pub fn Header.integer(self, keyword: Str) -> Int {
  value = @values.get(keyword) else fail HeaderError.missing(keyword)
  value.to_int() else fail HeaderError.invalid(keyword)
}

pub fn Header.real(self, keyword: Str, if_missing: F64) -> F64 {
  value = @values.get(keyword) else return if_missing

  // FITS allows Fortran's exponents, as in 1.5D3.
  number = value.replace("D", "E").to_float() else fail HeaderError.invalid(keyword)
  if not number.is_finite() { fail HeaderError.invalid(keyword) }
  number
}

// Writes a header from keywords and their values. A string comes with its quotes.
pub fn encode(cards: [(Text, Text)]) -> List<u8> {
  var text = ""
  for (keyword, value) in cards {
    field = if value.starts_with("'") { value.pad_end(20) } else { value.pad_start(20) }
    text.add("{keyword.pad_end(keyword_bytes)}= {field}".pad_end(card_bytes))
  }

  text.add("END")
  text.pad_end(text.size.round_up(block_bytes)).into_bytes()
}
