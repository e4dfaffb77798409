import codec

// Makes a header and its data, from cards that are written as "KEY=VALUE KEY=VALUE".
fn unit(cards: Str, hex: Str = "") -> List<u8> {
  var bytes = header.encode_words(cards)
  bytes.extend(codec.from_hex(hex.replace(" ", "")) else panic("that's hex"))
  bytes.grow_to(bytes.size.round_up(2880), 0)
  bytes
}

// A file with two pixels. The given cards come first, so they override the usual ones.
fn pair(cards: Str, hex: Str = "0102") -> List<u8> {
  unit("SIMPLE=T {cards} BITPIX=8 NAXIS=2 NAXIS1=2 NAXIS2=1", hex)
}

fn pixels(cards: Str, hex: Str) -> List<F32> { decode(pair(cards, hex)).image.pixels }

test "each sample format is decoded" {
  expect pixels("BITPIX=8", "01 ff") == [1.0, 255.0]
  expect pixels("BITPIX=16", "0102 ffff") == [258.0, -1.0]
  expect pixels("BITPIX=32", "00010000 fffffffe") == [65536.0, -2.0]
  expect pixels("BITPIX=64", "0000000000010001 fffffffffffffffd") == [65537.0, -3.0]
  expect pixels("BITPIX=-32", "3fc00000 c0000000") == [1.5, -2.0]
  expect pixels("BITPIX=-64", "3ff8000000000000 c000000000000000") == [1.5, -2.0]
}

test "samples are scaled and offset" {
  expect pixels("BITPIX=16 BZERO=32768", "8000 7fff") == [0.0, 65535.0]
  expect pixels("BSCALE=-0.5 BZERO=10", "01 04") == [9.5, 8.0]
  expect pixels("BITPIX=64 BZERO=9223372036854775808", "8000000000000003 8000000000010001")
    == [3.0, 65537.0]
}

test "undefined samples are blank" {
  expect pixels("BITPIX=16 BLANK=-32768", "8000 0001") == [blank, 1.0]
  expect pixels("BITPIX=64 BLANK=1", "0000000000000001 0000000000000002") == [blank, 2.0]
  expect pixels("BITPIX=-32", "7fc00000 ff800000") == [blank, blank]
}

fn image_after_table() -> List<u8> {
  unit("SIMPLE=T BITPIX=8 NAXIS=0")
    + unit("XTENSION='BINTABLE' BITPIX=8 NAXIS=2 NAXIS1=1 NAXIS2=1 PCOUNT=2880", "00".repeat(2881))
    + unit("XTENSION='IMAGE' BITPIX=8 NAXIS=3 NAXIS1=1 NAXIS2=2 NAXIS3=1 PCOUNT=0", "0709")
}

test "an image is found in an extension" {
  exposure = decode(image_after_table())
  expect exposure.image.value == Image { shape: Shape { width: 1, height: 2 }, pixels: [7.0, 9.0] }
  expect exposure.layout == Layout { start: 5 * 2880, sample_bytes: 1 }
}

test "files that can't be cleaned are refused" {
  expect decode("P5 2 2 255") fails FitsError.not_fits
  expect decode(pair("")[..2881]) fails FitsError.cut_short
  expect decode(pair("NAXIS1=9999999999999 NAXIS2=9999999999999")) fails FitsError.cut_short
  expect decode(unit("SIMPLE=T BITPIX=8 NAXIS=0")) fails FitsError.no_image
  expect decode(pair("NAXIS=1")) fails FitsError.no_image
  expect decode(pair("ZIMAGE=T")) fails FitsError.compressed
  expect decode(pair("NAXIS=3 NAXIS3=3")) fails FitsError.several_planes
  expect decode(pair("NAXIS=3 NAXIS3=3 BAYERPAT='RGGB'")) fails FitsError.several_planes
  expect decode(pair("BITPIX=12")) fails HeaderError.invalid("BITPIX")
  expect decode(pair("NAXIS1=-2")) fails HeaderError.invalid("NAXIS1")
  expect decode(pair("BSCALE=0")) fails HeaderError.invalid("BSCALE")
}

test "a mosaic is known if only the primary header says that it is one" {
  file = unit("SIMPLE=T BITPIX=8 NAXIS=0 BAYERPAT='RGGB'")
    + unit("XTENSION='IMAGE' BITPIX=8 NAXIS=2 NAXIS1=2 NAXIS2=1", "0102")
  expect decode(file).sensor == Sensor.color(:rggb)
}

test "an image is a mosaic just when a header that applies to it names a color pattern" {
  (card, is_color) = each(
    ("BAYERPAT='GBRG'", true),
    ("BAYERPAT='rggb'", true),
    ("BAYERPAT='VALID'", true),
    ("COLORTYP='RGGB'", true),
    ("BAYERPAT='INVALID'", false),
    ("COLORTYP='MONO'", false),
    ("COLORTYP=0", false),
  )

  image = "BITPIX=8 NAXIS=2 NAXIS1=2 NAXIS2=1"
  file = each(
    unit("SIMPLE=T {image} {card}", "0102"),
    unit("SIMPLE=T BITPIX=8 NAXIS=0 {card}") + unit("XTENSION='IMAGE' {image}", "0102"),
    unit("SIMPLE=T BITPIX=8 NAXIS=0") + unit("XTENSION='IMAGE' {image} {card}", "0102"),
  )

  expect (decode(file).sensor != Sensor.monochrome) == is_color
}

test "the habits of some camera programs are accepted" {
  expect pixels("BAYERPAT='NONE'", "0102") == [1.0, 2.0]
  expect decode(pair("")[..2882]).image.pixels == [1.0, 2.0]  // The last block isn't padded.
}

test "a damaged header is refused or read, and never panics" (card: u8, column: u8, byte: u8?) {
  var file = image_after_table()
  at = each(0, 2880, 4 * 2880) + Int(card) % 8 * 80 + 29 - Int(column) % 30
  if byte is some(new) { file[at] = new } else { file.truncate(at) }
  exposure = decode(file) catch _ { return }
  expect exposure.layout.start + exposure.image.pixels.size <= file.size
}

test "a mask reads back as an image" (top: [Bool; 3], bottom: [Bool; 3]) {
  shape = Shape { width: 3, height: 2 }
  mask = top[..] + bottom[..]
  file = encode_mask(shape, mask)
  expect file.size == 2 * 2880
  expect decode(file).image.value
    == Image { shape, pixels: mask.map(is_masked => F32(Int(is_masked))) }
}
