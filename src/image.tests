test "a ring has each pixel at its distance once, and stops at the frame" {
  shape = Shape { width: 5, height: 4 }
  center = each(0..20)
  radius = each(1..6)
  expect shape.ring(center, radius).sorted() == List.filled_by(20, index => index).filter(index => {
    max((index % 5 - center % 5).abs(), (index / 5 - center / 5).abs()) == radius
  })
}

test "pixels outside the frame are blank" {
  image = Image { shape: Shape { width: 2, height: 2 }, pixels: [1.0, 2.0, 3.0, 4.0] }
  expect image.at(0, 1) == 3.0
  expect image.row(1) == [3.0, 4.0]
  expect image.at(2, 0) == blank
  expect image.at(0, -1) == blank
}
