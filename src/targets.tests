const frame = Shape { width: 5, height: 4 }

fn target(circle: Str) -> Target { Target.read("t={circle}") else panic("that's a circle") }

fn drawn(circle: Str) -> Text {
  cells = List.filled_by(20, pixel => if target(circle).covers(frame, pixel) { "#" } else { "." })
  cells.chunks(5).map(row => row.join("")).join(" ")
}

test "a target covers each pixel that its circle reaches into" {
  expect drawn("1,1,0") == "#.... ..... ..... ....."
  expect drawn("3,2,0.499999") == "..... ..#.. ..... ....."
  expect drawn("3,2,0.5") == "..#.. .###. ..#.. ....."
  expect drawn("3,2,0.707106") == "..#.. .###. ..#.. ....."
  expect drawn("3,2,0.707107") == ".###. .###. .###. ....."
  expect drawn("4.5,3.5,0.1") == "..... ..... ...## ...##"
  expect drawn("1,1,1e9") == "##### ##### ##### #####"
}

test "a target reaches the frame if it covers any pixel" (x: u8, y: u8, radius: u8) {
  circle = "{F64(x % 40) / 4.0},{F64(y % 40) / 4.0},{F64(radius % 12) / 4.0}"
  expect target(circle).reaches(frame) == drawn(circle).has('#')
}

test "each touching hit is listed with its pixels on the target" {
  hits = [Hit { pixels: [0, 1, 2] }, Hit { pixels: [15] }, Hit { pixels: [13, 19] }]
  expect target("3,2,1").touches(frame, hits)
    == [Touch { hit: 0, pixel_count: 2 }, Touch { hit: 2, pixel_count: 1 }]
}

test "a target is read from its text" {
  expect Target.read("C/2023 A3=100, 20.50000001,3")?.text() == "C/2023 A3=100,20.5,3"
  wrong = each(
    "1,2,3",
    "=1,2,3",
    "a=1,2",
    "a=1,2,3,4",
    "a=1,2,-3",
    "a=nan,2,3",
    "a=1e30,2,3",
    "a\nb=1,2,3",
  )
  expect Target.read(wrong) is none
}
