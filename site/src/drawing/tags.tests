fn expect_apart_and_in_view(footholds: [Point]) {
  tags = place(footholds)
  for index, tag in tags {
    expect 14.0 <= tag.x <= camera.width - 14.0 and 14.0 <= tag.y <= camera.height - 14.0
    expect (tags[..index] + footholds).all(other => (other - tag).length() >= 28.0)
  }
}

test "twelve footholds in one place each get a number of their own, even in a corner" {
  spot = Point { x: each(5.0, 280.0, 555.0), y: each(5.0, 200.0, 405.0) }
  expect_apart_and_in_view(List.filled(12, spot))
}

test "no number covers another, or a foothold" (spots: [(u8, u8); 12], is_crowded: Bool) {
  scale = if is_crowded { 0.3 } else { 1.5 }
  expect_apart_and_in_view(spots.map(((x, y)) => Point { x: F64(x), y: F64(y) } * scale))
}
