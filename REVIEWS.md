# Reviews

## 2027-01-09, at 33d8c2c
I called the library from another project, and compared `tune` with a separate model in Python on 300,000 random programs, with chips, hand-written levels, corrections and accepted branches. Nothing panicked. Every report was true, every level was the chip's, no one instruction could go deeper, and offering corrections never lost. I also tried the demo's filter on many chips and limits, retuning it, full-HD frames, samples reversed and given twice, the empty and the longest program, and damaged binaries. The demo's savings are as README.md says.

### Bug: with a correction, an instruction that no sample reaches any more goes to level 15
NOTES.md says that a change has to lower the total energy, "so the search leaves alone an instruction that no sample reaches". That fails once another relaxation has steered the samples around the instruction. It then gets a level that no sample was run at, and that saves nothing.

```stet
var code = Builder()
(pixel, copied, zero) = (code.register(), code.register(), code.register())
(one, twelve, shade) = (code.register(1), code.register(12), code.register(144))
skip = code.label()
code.read_pixel(pixel, zero, zero)
code.multiply(pixel, pixel, pixel)
code.accept(copied, pixel)
code.branch(:below, copied, twelve, skip)
code.multiply(shade, twelve, twelve)  // This is instruction 7.
code.place(skip)
code.correct(pixel, pixel)
code.add(pixel, pixel, zero)
code.write_pixel(zero, zero, pixel)
code.write_pixel(one, zero, shade)
sample = Sample { picture: Picture(1, 1, [5]), thumbnail_width: 2, thumbnail_height: 1 }
tuned = tune(code.finish(), [sample], ErrorLimit { min_psnr: 0.0, max_pixel_error: 0 })
```

- **Right:** instruction 7 ends at level 4 or less. While the sample reaches it, any deeper level makes the second pixel wrong (128 at level 5, and 0 at 15). Once the sample skips it, no change to it saves energy. With a move in place of the correction, it ends at 4.
- **Seen:** it ends at level 15, and the tuned program runs it 0 times.

**On a real filter, it blackens highlights.** Take `shrink_by_four(:before_write)`, and just before its correction add "if the accepted `sum` is 180 or more, multiply it by 250 and shift it right by 8". Tune it at 40 dB with `max_pixel_error: 12`, on the demo's four frames with each pixel × 3 / 4. The samples reach that multiplication 56 times in the program as given.
- It comes back at level 15, and the samples reach it 0 times. Putting it back to level 0 changes no sample's error or energy.
- On the demo's own frames, that binary gives 20 dB, with pixels off by 234. With the level put back, it gives 40 dB, and none is off by more than 10.
- With a move in place of the correction, it ends at level 6, and those frames get 40 dB.

### For the owner to decide
README.md or NOTES.md allows each of these, but they could hurt.
1. **A drop can leave you with no binary.** Squaring a pixel of 12 at level 4, for a chip with multiplier level 3, fails with `:dearer_on_chip`, though the ticket says that the level drops and the search goes on. The demo tuned with all levels at 40 dB can't be retuned for case 7's chip at 40 dB, or even at 30 dB if it has its correction. In 4 of the random cases, `tune` failed though one deeper level after the drops would have done. This is the first question in NOTES.md.
2. **Fewer levels can report a larger saving,** so comparing chips by their savings can mislead. `shrink_by_four(:before_write)` on the demo's frames at 50 dB saves 7.0% with all sixteen levels, and 9.3% with just adder level 2 and multiplier level 6.
3. **A correction turns black gray.** Tuned on daylight at 40 dB, the demo gives a black frame a shade of 13, and only `check` on such a frame shows it.
4. **A damaged binary often loads.** Of the 2,112 single bit flips in the demo's binary, 1,292 load. Cut to 24 bytes, it loads, makes a black thumbnail, and passes `check`.
5. **Two mistakes in building give no error.** Nested loops that share a counter ran the outer loop once in place of 27 times, and another `Builder`'s label was taken for this one's.

## 2027-01-09, a second review, at 8dd1b18
The code hasn't changed since the review above, so its bug is still open. I looked at amounts that are given by hand or left by an earlier tuning, and at filters other than the demo's. Calling the library from another project, I tuned twelve filters from 25 to 55 dB, with corrections and without. They used signed weights, lookup tables, two passes through memory, error diffusion, accepted columns and a square root's accepted loop. I checked the results on other frames and at another thumbnail size. I also tried 10,000 samples in one call, unrolled filters up to 8 by 8, and 250,000 random programs, tuned and then retuned at a limit up to 9 dB looser. Nothing panicked or hung. In 16,000 one-pixel programs built from a known answer, `tune` always found the amount, however it was scaled, divided or subtracted.

### Bug: amounts that I gave are kept, though the program is cheaper without them
README.md says that an amount that you pass is "only a starting point", and that "a correction is only used if the search ends cheaper with it". But `tune` can return a binary that pays for corrections, and costs more than the exact program does. Its report is true and it's within the limit, so the harm is an understated saving.

```stet
var code = Builder()
(pixel, zero) = (code.register(), code.register())
code.read_pixel(pixel, zero, zero)
code.correct(pixel, pixel, 10)
code.correct(pixel, pixel, -10)
code.write_pixel(zero, zero, pixel)
sample = Sample { picture: Picture(1, 1, [100]), thumbnail_width: 1, thumbnail_height: 1 }
tuned = tune(code.finish(), [sample], ErrorLimit { min_psnr: 40.0 })
```

- **Right:** both amounts end at 0, and the energy falls from 288 to 192 fJ, with the same thumbnail.
- **Seen:** the program comes back unchanged, at 288 fJ.

It also happens in these cases:
- **One correction.** Read a pixel of 3, add it to itself, correct it by 2 and write it, with `min_psnr: 0.0` and `max_pixel_error: 2`. It ends at level 15 with the amount of 2, for 243 fJ. The exact program takes 240, and given an amount of 0 it's tuned to level 1 with no amount, for 237.
- **A real filter.** For the first two pixels of each 4 by 4 block, correct each by −128, add them, shift right signed by 1, correct by 128 and write. On the demo's four frames at 60 dB, it saves nothing, at 3,665,408 fJ. With the three amounts at 0 it gives the same thumbnails for 2,918,912, which is 20% less. At 50 dB, `tune` does put them back to 0.
- **Retuning.** In 50 of the random programs, the retuned result cost more than the first result with its amounts at 0, which was within the new limit.

### For the owner to decide
README.md allows each of these, but they could hurt.
1. **A negligible saving can ruin every other thumbnail size.** A box filter that multiplies its block's width by its height once, to get its divisor, was tuned at 40 dB on the demo's frames. That multiplication went to level 4, which is exact for 4 × 4, and saved 200 of 64,641,952 fJ. On the same pictures with thumbnails of 64 by 36 or 96 by 54, the binary gives 7 to 10 dB, with pixels off by 253 or more. With that one level put back, it gives 46 dB. README.md warns about other pictures, but doesn't say that the samples need every size, and there's no way to mark an instruction as one to keep exact.
2. **Many corrections take minutes on small frames.** An unrolled 8 by 8 mean on the demo's four 192 by 108 pictures, at 40 dB, takes 3 seconds with one correction on its rounding constant, and saves 12.4%. With one after each of its 64 products instead, it takes 141 seconds and saves 12.2%. A 6 by 6 one takes 83 seconds. README.md warns of the cube, but its example, 0.4 seconds for 200 corrections, suggests far less.
3. **A looser limit, or one more correction, can save less.** A smoothing filter with two corrections saved 26.5% at 29 dB, and 22.8% at 28 dB. A root-mean-square filter at 44 dB saved 5.2% with one correction, and 3.4% with a second one offered as well. "Offering corrections never loses" only compares with having none. The demo's filter never saved less at a looser limit.
