import closeenough { Picture, Sample }

test "the demo's program takes a weighted mean of each block" {
  // The left block is flat, and the right one has a single bright pixel in its middle.
  picture = Picture.drawn(8, 4, (x, y) => if x < 4 or (x, y) == (5, 1) { 255 } else { 0 })
  sample = Sample { picture, thumbnail_width: 2, thumbnail_height: 1 }
  expect closeenough.run(thumbnails.shrink_by_four(), sample).thumbnail.pixels == [255, 25]
}
