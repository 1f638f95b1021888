test "a picture has a pixel for each column and row" {
  expect Picture.new(3, 2, [0, 1, 2, 10, 11, 12]) == Picture.drawn(3, 2, (x, y) => u8(10 * y + x))
  expect Picture.new(3, 2, [0]) fails InvalidPicture { width: 3, height: 2, pixel_count: 1 }
  expect Picture.new(0, 0, []) fails InvalidPicture { .. }
  expect Picture.new(-1, -1, [0]) fails InvalidPicture { .. }
  expect Picture.new(65_536, 1, List.filled(65_536, u8(0))) fails InvalidPicture { .. }
}

test "a difference, worked by hand" {
  difference = Picture(2, 2, [10, 20, 30, 40]).difference(Picture(2, 2, [13, 16, 30, 40]))
  expect difference
    == Difference { pixel_count: 4, squared_error: 25, signed_error: 1, worst_pixel: 4 }
  expect difference.shift() == 0.25
  expect difference.psnr().to_fixed(2) == "40.17"
  expect ErrorLimit { min_psnr: 40.17, max_pixel_error: 4 }.allows(difference)
  expect not ErrorLimit { min_psnr: 40.18, max_pixel_error: 4 }.allows(difference)
  expect not ErrorLimit { min_psnr: 40.17, max_pixel_error: 3 }.allows(difference)
}

test "the strictest limit allows an equal picture, and the loosest allows any" {
  black = Picture(1, 1, [0])
  white = Picture(1, 1, [255])
  expect ErrorLimit { min_psnr: F64.infinity(), max_pixel_error: 0 }.allows(black.difference(black))
  expect ErrorLimit { min_psnr: 0.0 }.allows(black.difference(white))
  expect not ErrorLimit { min_psnr: 0.001 }.allows(black.difference(white))
}

test "a limit allows a picture that just reaches it, and none that's short by any amount" {
  // A mean squared error of 255^2 / 10^k is just 10k dB, and no other limit can be met exactly.
  // Past 110 dB, that would take more pixels than a picture has.
  k = each(0..=11)
  decibels = F64(10 * k)
  at_limit = if k < 10 {
    Difference {
      pixel_count: Int(10).pow(k),
      squared_error: 255 * 255,
      signed_error: 255,
      worst_pixel: 255,
    }
  } else {
    Difference {
      pixel_count: Int(10).pow(k) / 25,
      squared_error: 51 * 51,
      signed_error: 51,
      worst_pixel: 51,
    }
  }

  expect ErrorLimit { min_psnr: decibels }.allows(at_limit)
  expect not ErrorLimit { min_psnr: decibels.nextafter(999.0) }.allows(at_limit)
}

test "on a huge picture, a limit still notices one more squared error" {
  // This is 40 dB, and one more takes off less than a billionth of a decibel.
  (pixel_count, squared_error) = (64_000 * 65_000, 64 * 65 * 255 * 255 * 100)
  limit = ErrorLimit { min_psnr: 40.0 }
  expect limit.allows(Difference { pixel_count, squared_error, signed_error: 0, worst_pixel: 9 })
  expect not limit.allows(Difference {
    pixel_count,
    squared_error: squared_error + 1,
    signed_error: 1,
    worst_pixel: 9,
  })
}
