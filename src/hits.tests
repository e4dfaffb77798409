fn hits_in(rows: [Str]) -> List<List<Size>> {
  shape = Shape { width: rows[0].size, height: rows.size }
  group(shape, rows.join("").bytes.map(cell => cell == '#')).map(hit => hit.pixels.sorted())
}

test "pixels that share a side or a corner are one hit" {
  expect hits_in(["...", "..."]) == []
  expect hits_in(["#.#", ".#."]) == [[0, 2, 4]]
  expect hits_in(["#.#", "#.#"]) == [[0, 3], [2, 5]]
}

test "a hit doesn't wrap around the frame" { expect hits_in(["..#", "#.."]) == [[2], [3]] }
