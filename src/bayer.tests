// Each header's cards are written as "KEY=VALUE KEY=VALUE", with a semicolon before the next one's.
fn sensor_for(headers: Str) -> Sensor? {
  sensor_in(headers.split(';').map(cards => {
    header.parse(header.encode_words(cards)) catch _ { panic("that's a header") }
  }))
}

test sensor_for {
  "BAYERPAT='RGGB'"                        => :color(:rggb)
  "COLORTYP='bggr'"                        => :color(:bggr)
  "BAYERPAT='GRBG'; COLORTYP='grbg'"       => :color(:grbg)
  "BAYERPAT='VALID' COLORTYP='GBRG'"       => :color(:gbrg)
  "BAYERPAT='RGGB' COLORTYP=2"             => :color(:rggb)
  "BAYERPAT='RGGB' ROWORDER='BOTTOM-UP'"   => :color(:rggb)
  "BAYERPAT='RGGB'; XBAYROFF=1.0"          => :color(:grbg)
  "BAYERPAT='RGGB' YBAYROFF=1; YBAYROFF=3" => :color(:gbrg)
  ""                                       => :monochrome
  "BAYERPAT='NONE' XBAYROFF='unknown'"     => :monochrome
  "BAYERPAT='VALID'"                       => none
  "BAYERPAT='CMYG'"                        => none
  "BAYERPAT='RGBG' COLORTYP='RGGB'"        => none
  "BAYERPAT='RGGB'; BAYERPAT='BGGR'"       => none
  "BAYERPAT='RGGB' XBAYROFF=0; XBAYROFF=1" => none
  "BAYERPAT='RGGB' XBAYROFF=0.5"           => none
  "BAYERPAT='RGGB' YBAYROFF='unknown'"     => none
}

test "the offsets shift the pattern" {
  (pattern, dx, dy) = (each(Pattern.all), each(-1..=2), each(-1..=2))
  shifted = [(0, 0), (1, 0), (0, 1), (1, 1)].map(((x, y)) => {
    pattern.name[(x + dx).floor_mod(2) + 2 * (y + dy).floor_mod(2)]
  })

  expect sensor_for("BAYERPAT='{pattern.name}' XBAYROFF={dx} YBAYROFF={dy}") is some(:color(found))
    and found.name.bytes == shifted
}
