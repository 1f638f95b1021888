// A program that makes thumbnails, and some made-up frames to try it on.
import closeenough { Builder, Picture, Program, Sample }
import random

// Where the filter has a correction.
pub type Placement = nowhere | on_constant | before_write

// Shrinks a picture to a quarter of its width and height. Each pixel of the thumbnail is a weighted
// mean of a 4 by 4 block, in which the middle counts most.
pub fn shrink_by_four(correction: Placement = :nowhere) -> Program {
  var code = Builder()
  (x, y, row, sum) = (code.register(), code.register(), code.register(), code.register())
  (left, right) = (code.register(), code.register())
  columns = List.filled_by(4, _ => code.register())
  (one, half) = (code.register(1), code.register(128))

  // The 16 weights add up to 256.
  (corner, edge, middle) = (code.register(9), code.register(15), code.register(25))
  weights = [(corner, edge), (edge, middle), (edge, middle), (corner, edge)]

  if correction == :on_constant { code.correct(half, half) }
  code.begin_loop(y, code.thumbnail_height)
  code.begin_loop(x, code.thumbnail_width)
  code.shift_left(columns[0], x, 2)
  for i in 1..4 { code.add(columns[i], columns[i - 1], one) }
  code.shift_left(row, y, 2)
  code.move(sum, half)
  for down, (outer, inner) in weights {
    if down > 0 { code.add(row, row, one) }

    // The weights are symmetric, so two pixels can share a multiplication.
    for across, weight in [outer, inner] {
      code.read_pixel(left, columns[across], row)
      code.read_pixel(right, columns[3 - across], row)
      code.add(left, left, right)
      code.multiply(left, left, weight)
      code.add(sum, sum, left)
    }
  }

  code.shift_right(sum, sum, 8)
  if correction == :before_write { code.correct(sum, sum) }
  code.write_pixel(x, y, sum)
  code.end_loop()
  code.end_loop()
  code.finish()
}

// Draws a sun over some hills, with a little film grain. Each seed gives another scene.
pub fn frame(seed: Int, width: Int, height: Int) -> Sample {
  var rng = random.new(seed)
  (sun_x, sun_y, light) = (rng.float() * 1.7, 0.1 + rng.float() * 0.3, 0.5 + rng.float() * 0.5)
  picture = Picture.drawn(width, height, (column, row) => {
    (x, y) = (F64(column) / F64(height), F64(row) / F64(height))
    var shade = if (x - sun_x).hypot(y - sun_y) < 0.09 {
      250.0
    } else {
      light * (140.0 + 150.0 * y)
    }

    for hill in 1..=3 {
      depth = F64(hill)
      if y > 0.35 + 0.15 * depth + 0.07 * (x * (2.0 + depth) + sun_x * 4.0 * depth).sin() {
        shade = light * (170.0 - 45.0 * depth + 4.0 * depth * (60.0 * (x + y * depth)).sin())
      }
    }

    u8((shade + 8.0 * rng.float()).to_int_clamped(0, 255))
  })

  Sample { picture, thumbnail_width: width / 4, thumbnail_height: height / 4 }
}

pub fn black_frame(width: Int, height: Int) -> Sample {
  picture = Picture.drawn(width, height, (_, _) => 0)
  Sample { picture, thumbnail_width: width / 4, thumbnail_height: height / 4 }
}
