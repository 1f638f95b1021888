// Pictures, and how far one is from another.

// A column or a row has to fit in a register, and so does their count.
pub type Side = Int where 1 <= it <= 65_535

// One plane of 8-bit pixels, a row at a time from the top left.
pub type Picture {
  pub readonly width: Side,
  pub readonly height: Side,
  pub readonly pixels: List<u8>,
} where pixels.size == width * height

Picture is Equal

pub data InvalidPicture { width: Int, height: Int, pixel_count: Int }

InvalidPicture is Shown {
  fn text(self) -> Text {
    "{@pixel_count} pixels don't make a {@width} by {@height} picture with sides from 1 to 65535"
  }
}

pub fn Picture.new(width: Int, height: Int, take pixels: List<u8>) -> Picture fails InvalidPicture {
  if Side.of(width) is some(w) and Side.of(height) is some(h) and pixels.size == w * h {
    return Picture { width: w, height: h, pixels }
  }

  fail InvalidPicture { width, height, pixel_count: pixels.size }
}

// Makes a picture by calling `shade` with each column and row.
pub fn Picture.drawn(width: Side, height: Side, shade: fn(Int, Int) -> u8) -> Picture {
  Picture {
    width,
    height,
    pixels: List.filled_by(width * height, i => shade(i % width, i / width)),
  }
}

// A picture, and the size of the thumbnail that a program is to make of it.
pub data Sample { picture: Picture, thumbnail_width: Side, thumbnail_height: Side }

// How far a picture is from the one that it should have been. `signed_error` is the sum of its
// pixels, less the sum of the other's.
pub data Difference { pixel_count: Int, squared_error: Int, signed_error: Int, worst_pixel: u8 }

// The difference between the first `count` pixels of two pictures.
pub spec fn difference_of(a: [u8], b: [u8], count: Int) -> Difference {
  claim 0 <= result.squared_error <= 255 * 255 * max(count, 0)
  claim result.signed_error.abs() <= 255 * max(count, 0)

  if not 0 < count <= min(min(a.size, b.size), 1 << 32) {
    return Difference { pixel_count: 0, squared_error: 0, signed_error: 0, worst_pixel: 0 }
  }

  before = difference_of(a, b, count - 1)
  error = Int(a[count - 1]) - Int(b[count - 1])
  Difference {
    pixel_count: count,
    squared_error: before.squared_error + error * error,
    signed_error: before.signed_error + error,
    worst_pixel: u8(max(error.abs(), before.worst_pixel)),
  }
}

pub fn Picture.difference(self, other: Picture) -> Difference {
  require @width == other.width, @height == other.height

  claim result == difference_of(@pixels, other.pixels, @pixels.size)

  var squared_error = 0, signed_error = 0, worst_pixel = u8(0)
  for i, pixel in @pixels {
    error = max(pixel, other.pixels[i]) - min(pixel, other.pixels[i])
    squared_error += Int(error) * Int(error)
    signed_error += Int(pixel) - Int(other.pixels[i])
    worst_pixel = max(worst_pixel, error)
  }

  Difference { pixel_count: @pixels.size, squared_error, signed_error, worst_pixel }
}

// Returns the peak signal-to-noise ratio in decibels, which is infinite for equal pictures.
pub fn Difference.psnr(self) -> F64 {
  10.0 * (255.0 * 255.0 * F64(@pixel_count) / F64(@squared_error)).log10()
}

// Returns how much brighter the mean pixel is than it should have been. Negative means darker.
pub fn Difference.shift(self) -> F64 { F64(@signed_error) / F64(@pixel_count) }

pub type Decibels = F64 where not it.is_nan()

// A thumbnail has to meet both parts. With a `min_psnr` of 0, only the worst pixel counts.
pub data ErrorLimit { min_psnr: Decibels, max_pixel_error: u8 = 255 }

pub fn ErrorLimit.allows(self, difference: Difference) -> Bool {
  // This spells out the PSNR, so that a claim that calls `allows` doesn't rest on `psnr` too.
  spec ratio = 65_025.0 * F64(difference.pixel_count) / F64(difference.squared_error)

  claim result == (10.0 * ratio.log10() >= @min_psnr and difference.worst_pixel <= @max_pixel_error)

  difference.psnr() >= @min_psnr and difference.worst_pixel <= @max_pixel_error
}
