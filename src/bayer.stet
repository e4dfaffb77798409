// The pattern of a color camera's filters, and what a header says of it.
import ./header { Header }
import ./image { Place }

// The letters are the colors of a 2x2 cell, a row at a time.
pub table Pattern | red_place: Place {
  rggb            | 0
  grbg            | 1
  gbrg            | 2
  bggr            | 3
}

table Pattern.with_columns_swapped(self) -> Pattern {
  :rggb => :grbg
  :grbg => :rggb
  :gbrg => :bggr
  :bggr => :gbrg
}

table Pattern.with_rows_swapped(self) -> Pattern {
  :rggb => :gbrg
  :grbg => :bggr
  :gbrg => :rggb
  :bggr => :grbg
}

// G1 is the green on the red's rows. These are in the order of an RGGB cell.
pub table Channel | label: Str {
  red             | "R"
  first_green     | "G1"
  second_green    | "G2"
  blue            | "B"
}

pub fn Pattern.place_of(self, channel: Channel) -> Place { @red_place ^ Int(channel) }

pub type Color = red | green | blue

pub fn Pattern.color_at(self, place: Place) -> Color {
  claim result == @spelled_color(place)

  if place == @place_of(:red) { :red } else if place == @place_of(:blue) { :blue } else { :green }
}

// The pattern's letters are written out, so that a slip in the tables above can't go unnoticed.
pub spec fn Pattern.spelled_color(self, place: Place) -> Color {
  letters: [Color; 4] = match self {
    :rggb => [:red, :green, :green, :blue]
    :grbg => [:green, :red, :blue, :green]
    :gbrg => [:green, :blue, :red, :green]
    :bggr => [:blue, :green, :green, :red]
  }

  letters[place]
}

pub type Sensor = monochrome | color(Pattern)

pub Sensor is Shown {
  fn text(self) -> Text {
    match self {
      :monochrome => "none"
      :color(pattern) => pattern.name.upper_ascii()
    }
  }
}

pub Sensor is FromText {
  misfit = "has to be RGGB, BGGR, GRBG, GBRG or none"

  fn read(text: Str) -> Sensor? {
    name = text.lower_ascii()
    if name == "none" { :monochrome } else { :color(try Pattern.from_name(name)) }
  }
}

// Returns none if the cards mark a mosaic, but don't settle on one of the four patterns.
pub fn sensor_in(headers: [Header]) -> Sensor? {
  marks = headers
    .flat_map(cards => ["BAYERPAT", "COLORTYP"].filter_map(keyword => cards.text(keyword)))
    .map(value => value.lower_ascii())
    .filter(value => marks_mosaic(value))
  if marks.is_empty() { return :monochrome }

  [name] = Set.of(marks.filter(mark => mark != "valid")).keys() else return none
  var pattern = try Pattern.from_name(name)
  if try is_offset_odd(headers, "XBAYROFF") { pattern = pattern.with_columns_swapped() }
  if try is_offset_odd(headers, "YBAYROFF") { pattern = pattern.with_rows_swapped() }
  :color(pattern)
}

// Some programs only say that the pattern is VALID. Some monochrome cameras write these cards too,
// with a value such as NONE.
fn marks_mosaic(value: Str) -> Bool {
  value == "valid" or (value.size >= 4 and value.bytes.all(letter => "rgbcmy".has(letter)))
}

// Returns none if the headers disagree, or the offset isn't a whole number.
fn is_offset_odd(headers: [Header], keyword: Str) -> Bool? {
  var remainders = Set<Int>()
  for cards in headers {
    if not cards.has(keyword) { continue }

    offset = cards.real(keyword, 0.0) catch _ { return none }
    if offset != offset.floor() { return none }
    remainders.add((try offset.to_int()).floor_mod(2))
  }

  if remainders.size > 1 { none } else { remainders.has(1) }
}
