# Reviews

## 2027-01-09, at 33d8c2c
I called the library from another project, and compared `tune` with a separate model in Python on 300,000 random programs, with chips, hand-written levels, corrections and accepted branches. Nothing panicked. Every report was true, every level was the chip's, no one instruction could go deeper, and offering corrections never lost. I also tried the demo's filter on many chips and limits, retuning it, full-HD frames, samples reversed and given twice, the empty and the longest program, and damaged binaries. The demo's savings are as README.md says.

### Bug: with a correction, an instruction that no sample reaches any more goes to level 15
NOTES.md says that a change has to lower the total energy, "so the search leaves alone an instruction that no sample reaches". That fails once another relaxation has steered the samples around the instruction. It then gets a level that no sample was run at, and that saves nothing.

```stet
var code = Builder()
(pixel, copied, zero) = (code.register(), code.register(), code.register())
(one, twelve, shade) = (code.register(1), code.register(12), code.register(144))
skip = code.label()
code.read_pixel(pixel, zero, zero)
code.multiply(pixel, pixel, pixel)
code.accept(copied, pixel)
code.branch(:below, copied, twelve, skip)
code.multiply(shade, twelve, twelve)  // This is instruction 7.
code.place(skip)
code.correct(pixel, pixel)
code.add(pixel, pixel, zero)
code.write_pixel(zero, zero, pixel)
code.write_pixel(one, zero, shade)
sample = Sample { picture: Picture(1, 1, [5]), thumbnail_width: 2, thumbnail_height: 1 }
tuned = tune(code.finish(), [sample], ErrorLimit { min_psnr: 0.0, max_pixel_error: 0 })
```

- **Right:** instruction 7 ends at level 4 or less. While the sample reaches it, any deeper level makes the second pixel wrong (128 at level 5, and 0 at 15). Once the sample skips it, no change to it saves energy. With a move in place of the correction, it ends at 4.
- **Seen:** it ends at level 15, and the tuned program runs it 0 times.

**On a real filter, it blackens highlights.** Take `shrink_by_four(:before_write)`, and just before its correction add "if the accepted `sum` is 180 or more, multiply it by 250 and shift it right by 8". Tune it at 40 dB with `max_pixel_error: 12`, on the demo's four frames with each pixel × 3 / 4. The samples reach that multiplication 56 times in the program as given.
- It comes back at level 15, and the samples reach it 0 times. Putting it back to level 0 changes no sample's error or energy.
- On the demo's own frames, that binary gives 20 dB, with pixels off by 234. With the level put back, it gives 40 dB, and none is off by more than 10.
- With a move in place of the correction, it ends at level 6, and those frames get 40 dB.

### For the owner to decide
README.md or NOTES.md allows each of these, but they could hurt.
1. **A drop can leave you with no binary.** Squaring a pixel of 12 at level 4, for a chip with multiplier level 3, fails with `:dearer_on_chip`, though the ticket says that the level drops and the search goes on. The demo tuned with all levels at 40 dB can't be retuned for case 7's chip at 40 dB, or even at 30 dB if it has its correction. In 4 of the random cases, `tune` failed though one deeper level after the drops would have done. This is the first question in NOTES.md.
2. **Fewer levels can report a larger saving,** so comparing chips by their savings can mislead. `shrink_by_four(:before_write)` on the demo's frames at 50 dB saves 7.0% with all sixteen levels, and 9.3% with just adder level 2 and multiplier level 6.
3. **A correction turns black gray.** Tuned on daylight at 40 dB, the demo gives a black frame a shade of 13, and only `check` on such a frame shows it.
4. **A damaged binary often loads.** Of the 2,112 single bit flips in the demo's binary, 1,292 load. Cut to 24 bytes, it loads, makes a black thumbnail, and passes `check`.
5. **Two mistakes in building give no error.** Nested loops that share a counter ran the outer loop once in place of 27 times, and another `Builder`'s label was taken for this one's.
