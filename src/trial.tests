test "each lane's difference is its own picture's" (rows: List<([u8; lane_count], u8)>) {
  if rows.is_empty() { return }
  ideal = Picture(rows.size, 1, rows.map(row => row.1))
  for k, difference in differences(rows.map(row => row.0), ideal.pixels) {
    expect difference == Picture(rows.size, 1, rows.map(row => row.0[k])).difference(ideal)
  }
}

test "a squared error can be more than 32 bits hold" {
  pixel_count = 300 * 300
  var lanes = [u8(0); lane_count]
  for k in 0..lane_count { lanes[k] = u8(17 * k) }
  for k, difference in differences(
    List.filled(pixel_count, lanes),
    List.filled(pixel_count, u8(0)),
  ) {
    expect difference == Difference {
      pixel_count,
      squared_error: pixel_count * 289 * k * k,
      signed_error: pixel_count * 17 * k,
      worst_pixel: lanes[k],
    }
  }

  expect Picture.drawn(300, 300, (_, _) => 0).difference(Picture.drawn(300, 300, (_, _) => 255))
    == Difference {
      pixel_count,
      squared_error: 5_852_250_000,
      signed_error: -22_950_000,
      worst_pixel: 255,
    }
}
