// Finds and decodes the image in a FITS file.
import ./bayer { Sensor }
import ./header { Header, HeaderError, block_bytes }
import ./image { Image, Shape, Side, blank }

pub table FitsError | message: Str {
  not_fits          | "it isn't a FITS file"
  cut_short         | "its data is cut short"
  no_image          | "it has no two-dimensional image"
  compressed        | "its image is compressed, so run funpack on it first"
  several_planes    | "its image has several planes, so save one of them by itself"
}

table Format | bitpix: Int | sample_bytes: Int {
  uint8      | 8           | 1
  int16      | 16          | 2
  int32      | 32          | 4
  int64      | 64          | 8
  float32    | -32         | 4
  float64    | -64         | 8
}

// How a stored sample turns into a brightness.
pub type Encoding { format: Format, scale: F64, zero: F64, blank_sample: Int? }

// Where the pixels are in the file.
pub data Layout { start: Size, sample_bytes: Int } where 1 <= sample_bytes <= 8

pub spec fn Layout.has_room(self, file: [u8], pixel_count: Int) -> Bool {
  @start + pixel_count * @sample_bytes <= file.size
}

// The bytes that hold one pixel.
pub spec fn Layout.sample(self, file: [u8], pixel: Int) -> [u8] {
  at = @start + pixel * @sample_bytes
  if 0 <= at and at + @sample_bytes <= file.size { file[at..at + @sample_bytes] } else { [] }
}

pub data Exposure {
  image: Frozen<Image>,
  layout: Layout,
  encoding: ProofOnly<Encoding>,
  step: F32,  // the difference between consecutive integer samples, or 0 for floats
  has_checksum: Bool,
  sensor: Sensor?,  // none for a mosaic whose pattern the header doesn't settle
}

// Each pixel is the brightness of the bytes that the layout gives for it.
pub spec fn Exposure.is_held_in(self, file: [u8]) -> Bool {
  @layout.has_room(file, @image.pixels.size) and every pixel, level in @image.pixels {
    @encoding.stands_for(@layout.sample(file, pixel), level)
  }
}

spec fn Encoding.stands_for(self, sample: [u8], level: F32) -> Bool {
  opaque
  8 * sample.size == @format.bitpix.abs() and identical(level, match @format {
    :uint8 => @integer(sample[0])
    :int16 => @integer(i16.wrap(sample.load_be16(0)))
    :int32 => @integer(i32.wrap(sample.load_be32(0)))
    :int64 => @long_integer(Int.wrap(sample.load_be64(0)))
    :float32 => @real(F32.from_bits(sample.load_be32(0)))
    :float64 => @real(F64.from_bits(sample.load_be64(0)))
  })
}

// The pixels begin where this header ends, and have the shape and the format that it gives.
spec fn Exposure.follows(self, cards: Header, header_end: Int) -> Bool {
  @layout.start == header_end
    and shape_of(cards) returns shape
    and shape == @image.shape
    and encoding_of(cards) returns encoding
    and identical(encoding, @encoding)
}

// Reads the primary image, or if there's none, the first image extension.
pub fn decode(file: [u8]) -> Exposure {
  claim if succeeds { result.is_held_in(file) }
  claim if succeeds {
    any at in 0..file.size {
      header.parse(file[at..]) returns cards and result.follows(cards, at + cards.size)
    }
  }

  if not file.starts_with("SIMPLE  =") { fail FitsError.not_fits }

  var at: Size = 0
  var headers = List<Header>()
  while at < file.size {
    cards = header.parse(file[at..])
    start = at + cards.size
    size = data_size(cards)
    if size > file.size - start { fail FitsError.cut_short }
    if cards.text("ZIMAGE") == "T" { fail FitsError.compressed }

    // The primary header describes the camera, even if the image is in an extension.
    is_image = size > 0 and (at == 0 or cards.text("XTENSION") == "IMAGE")
    if at == 0 or is_image { headers.push(cards) }
    if is_image {
      return decode_image(cards, file, start, bayer.sensor_in(headers))
    }

    at = start + size.round_up(block_bytes)
  }

  fail FitsError.no_image
}

fn decode_image(cards: Header, file: [u8], start: Size, sensor: Sensor?) -> Exposure {
  claim if succeeds { result.is_held_in(file) and result.follows(cards, start) }

  shape = shape_of(cards)
  encoding = encoding_of(cards)
  sample_bytes = encoding.format.sample_bytes
  layout = Layout { start, sample_bytes }
  samples = file.slice(start, start + shape.area() * sample_bytes) else fail FitsError.cut_short
  var pixels = List.filled(shape.area(), F32(0))
  pixels.parallel_chunks(1 << 16, (first, edit part) => {
    invariant every pixel, level in pixels {
      if pixel < first { encoding.stands_for(layout.sample(file, pixel), level) }
    }

    chunk = samples[first * sample_bytes..]
    decode_samples(encoding, chunk, edit part)
  })

  Exposure {
    image: Frozen.of(Image { shape, pixels }),
    layout,
    encoding: proof_only(encoding),
    step: if encoding.format.bitpix > 0 { F32(encoding.scale.abs()) } else { 0.0 },
    has_checksum: cards.has("CHECKSUM") or cards.has("DATASUM"),
    sensor,
  }
}

fn count_of(cards: Header, keyword: Str) -> Size {
  Size.of(cards.integer(keyword)) else fail HeaderError.invalid(keyword)
}

fn axes_of(cards: Header) -> List<Size> {
  var axes = List<Size>()
  for axis in 1..=count_of(cards, "NAXIS") { axes.push(count_of(cards, "NAXIS{axis}")) }
  axes
}

fn format_of(cards: Header) -> Format {
  bitpix = cards.integer("BITPIX")
  Format.all.first_where(format => format.bitpix == bitpix) else fail HeaderError.invalid("BITPIX")
}

// The number of bytes that follow a header, without padding. No file holds a size that overflows.
fn data_size(cards: Header) -> Int {
  axes = axes_of(cards)
  var items = if axes.is_empty() { 0 } else { 1 }
  for length in axes {
    items = items.checked_mul(length) else fail FitsError.cut_short
  }

  if cards.has("PCOUNT") {
    items = items.checked_add(count_of(cards, "PCOUNT")) else fail FitsError.cut_short
  }

  items.checked_mul(format_of(cards).sample_bytes) else fail FitsError.cut_short
}

fn shape_of(cards: Header) -> Shape {
  axes = axes_of(cards)
  [width, height, ..] = axes else fail FitsError.no_image
  if axes[2..].any(length => length != 1) { fail FitsError.several_planes }

  Shape {
    width: Side.of(width) else fail HeaderError.invalid("NAXIS1"),
    height: Side.of(height) else fail HeaderError.invalid("NAXIS2"),
  }
}

fn encoding_of(cards: Header) -> Encoding {
  format = format_of(cards)
  scale = cards.real("BSCALE", 1.0)
  if scale == 0.0 { fail HeaderError.invalid("BSCALE") }

  has_blank = format.bitpix > 0 and cards.has("BLANK")
  blank_sample = if has_blank { some(cards.integer("BLANK")) } else { none }
  Encoding { format, scale, zero: cards.real("BZERO", 0.0), blank_sample }
}

simd fn decode_samples(encoding: Encoding, samples: [u8], edit pixels: [F32]) {
  require samples.size >= pixels.size * encoding.format.sample_bytes

  spec layout = Layout { start: 0, sample_bytes: encoding.format.sample_bytes }
  claim every pixel, level in pixels { encoding.stands_for(layout.sample(samples, pixel), level) }

  match encoding.format {
    :uint8 => for i, edit pixel in pixels { pixel = encoding.integer(samples[i]) }
    :int16 => for i, edit pixel in pixels {
      pixel = encoding.integer(i16.wrap(samples.load_be16(2 * i)))
    }
    :int32 => for i, edit pixel in pixels {
      pixel = encoding.integer(i32.wrap(samples.load_be32(4 * i)))
    }
    :int64 => for i, edit pixel in pixels {
      pixel = encoding.long_integer(Int.wrap(samples.load_be64(8 * i)))
    }
    :float32 => for i, edit pixel in pixels {
      pixel = encoding.real(F32.from_bits(samples.load_be32(4 * i)))
    }
    :float64 => for i, edit pixel in pixels {
      pixel = encoding.real(F64.from_bits(samples.load_be64(8 * i)))
    }
  }
}

inline fn finite_or_blank(brightness: F64) -> F32 {
  if F32(brightness).is_finite() { F32(brightness) } else { blank }
}

inline fn Encoding.real(self, sample: F64) -> F32 { finite_or_blank(sample * @scale + @zero) }

inline fn Encoding.integer(self, sample: i32) -> F32 {
  if @blank_sample == Int(sample) { blank } else { @real(F64(sample)) }
}

// Unsigned data is stored 2^63 too low, so its low bits are added after BZERO, or they'd be lost.
fn Encoding.long_integer(self, sample: Int) -> F32 {
  if @blank_sample == sample { return blank }
  low = sample & 0xffff
  finite_or_blank(F64(sample - low) * @scale + @zero + F64(low) * @scale)
}

// After its header, the file has 1 for each masked pixel and 0 for the others, and then padding.
pub spec fn is_mask_file(file: [u8], shape: Shape, mask: [Bool]) -> Bool {
  opaque
  start = mask_header(shape).size
  file.size == (start + mask.size).ceil_div(2880) * 2880
    and file.starts_with(mask_header(shape))
    and every at in start..file.size { Int(file[at]) == Int(mask.get(at - start) == true) }
}

// Writes the mask as an 8-bit image.
pub fn encode_mask(shape: Shape, mask: [Bool]) -> List<u8> {
  require mask.size == shape.area()

  claim is_mask_file(result, shape, mask)

  var file = mask_header(shape)
  for is_masked in mask {
    file.push(if is_masked { 1 } else { 0 })
  }

  file.grow_to(file.size.round_up(block_bytes), 0)
  file
}

fn mask_header(shape: Shape) -> List<u8> {
  header.encode([
    ("SIMPLE", "T"),
    ("BITPIX", "8"),
    ("NAXIS", "2"),
    ("NAXIS1", "{shape.width}"),
    ("NAXIS2", "{shape.height}"),
  ])
}
