# closeenough
An invented 16-bit processor with exact and approximate arithmetic, for finding out how much energy thumbnail processing could save by being sloppy. You build a program by calls, and give it to `tune` with sample pictures and an error limit. You get back the altered binary, its measured error and the energy saved.

Add it with `stet add DIR hardware/closeenough`, where DIR is this folder.

```stet
import hardware/closeenough { Builder, ErrorLimit, Picture, Sample }

fn main() {
  // This program halves a picture, by taking the mean of two neighbors in every other row.
  var code = Builder()
  (x, y, column, row) = (code.register(), code.register(), code.register(), code.register())
  (left, right) = (code.register(), code.register())
  (one, half) = (code.register(1), code.register(128))
  code.begin_loop(y, code.thumbnail_height)
  code.begin_loop(x, code.thumbnail_width)
  code.add(column, x, x)  // This makes an address, so it will stay exact.
  code.add(row, y, y)
  code.read_pixel(left, column, row)
  code.add(column, column, one)
  code.read_pixel(right, column, row)
  code.add(left, left, right)  // This and the next only make a pixel, so they may be relaxed.
  code.multiply(left, left, half)
  code.shift_right(left, left, 8)
  code.write_pixel(x, y, left)
  code.end_loop()
  code.end_loop()

  // For a real picture, use Picture.new(width, height, pixels).
  picture = Picture.drawn(64, 64, (across, down) => u8(across * down / 16))
  sample = Sample { picture, thumbnail_width: 32, thumbnail_height: 32 }
  tuned = closeenough.tune(code.finish(), [sample], ErrorLimit { min_psnr: 40.0 })

  Console.print("saved {tuned.energy_saved()} of {tuned.energy_before} fJ")
  Console.print("{tuned.errors[0].psnr().to_fixed(1)} dB, from {tuned.binary.size} bytes")
}
```

demo/main.stet tunes a larger filter, which saves 6% at 50 dB, 11% at 40 dB and 17% at 30 dB. Build it with `stet build demo/main.stet -o tmp/demo`, and run `tmp/demo`.

| Call | What it does |
|-|-|
| `Builder()` | Has a method for each instruction, and `register`, `label`, `place`, `begin_loop` and `end_loop`. `finish` checks the program and returns it. |
| `tune(program, samples, limit)` | Relaxes instructions one by one. An `ErrorLimit` has a `min_psnr`, and may have a `max_pixel_error`. |
| `run(program, sample)` | Returns the thumbnail, the energy, and how often each instruction ran. |
| `program.binary()`, `Program.from_binary(bytes)` | Save and load a program. Loading checks it too. src/program.stet and src/encoding.stet describe the format. |
| `program.listing()` | Shows each instruction and its level, and marks the arithmetic that has to stay exact. |
| `Unit.add.apply(level, a, b)`, `.energy(level)` | Give one unit's bits and cost. So do `Unit.subtract` and `Unit.multiply`. |

`run` and `tune` stop a run after ten billion instructions, unless you pass another `max_steps`. `tune` reports the first fault that it meets, without running the other samples.

## The processor
It has 32 registers of 16 bits, two banks of 65,536 words of scratch memory, a picture to read and a thumbnail to write. A picture is one plane of 8-bit pixels. r0 and r1 start as the picture's width and height, r2 and r3 as the thumbnail's, and everything else as 0. A program has up to 65,535 instructions, and ends when it passes its last.

Each `add`, `subtract` and `multiply` has a level from 0, which is exact, to 15. The level is how many low columns are sloppy.

| Instruction | At level k | Femtojoules |
|-|-|-|
| `add` | The low k columns have no carry chain, and give `a or b` | 64 − 3k |
| `subtract` | They have no borrow chain, and give `a and not b` | 64 − 3k |
| `multiply` | The partial products in those columns are dropped | 680 − 5k(k + 1)/2 |
| `set`, `move`, `accept`, `jump`, `bit_and`, `bit_or`, `bit_xor`, shifts | | 16 |
| `min`, `max`, `branch` | | 32 |
| `read_pixel`, `write_pixel`, `load`, `store` | | 80 |
| `divide` | | 1024 |

A value is *rough* if it comes from arithmetic above level 0, directly or through other instructions or memory. A program is refused if a rough value could be an address, a pixel's column or row, or a branch's operand. `accept` makes a copy that may be any of those, and so lets the search relax what led to it.

## The search
Error is always measured against the same program with exact arithmetic. The search prefers the relaxations that save most for the error that they add, and stops when no one instruction can go deeper. That may not be the best of all combinations, and it says nothing about pictures that aren't samples.

One run of the emulator tries all 16 levels of an instruction, in the lanes of a vector, and the search runs samples on separate cores. On four cores, bench/main.stet tunes the demo's filter on eight 1920 by 1080 frames in 7 to 8 seconds. An instruction whose accepted result changes the program's path is tried a level at a time, which is about ten times slower. Each trial runs the whole program, so the time grows with the square of its length: 16,000 additions take about 9 seconds on a tiny sample.

## What's proved
src/processor.stet defines what each instruction does, and proved.stet and src/proved.stet state the main rules.

- **The emulator.** `run` gives just the thumbnail, energy, counts or fault that this definition does, and always stops. Unless memory runs out, it can only panic in the three functions that add up counts and energy, which would overflow after 2^53 instructions or more. Each of the 16 lanes that `tune` uses follows the definition too, or else they give up, and it tries the levels singly. They never give up on a program that has no `accept`. An approximate operation's bits therefore depend only on its level and its operands.
- **Steering.** On every path through a `Program`, however it was made, no rough value is an address or a branch's operand. And on any sample, a program uses the same addresses and takes the same branches as its exact version, until the two accept different values.
- **The report.** The binary that `tune` returns loads, and runs on every sample without a fault. Running it gives the errors and the energy that were reported, and `energy_before` is what your program takes.
- **The limit.** Each relaxation that the search keeps leaves every sample within the limit, and none costing more than it did with your program.
- **The result** is your program with nothing changed but its levels, and no instruction is more exact than you gave it.
- **Failures.** `tune` only fails if there are no samples, or the sample that it names starts over the limit, or really does fault with your program or with its exact version.
- **The units.** For all operands and levels, their bits are those in the table above, and level 0 is exact. An adder or a subtracter is off by less than 2^k, and a multiplier by at most k × 2^k (modulo 2^16). A deeper level always costs less.
- **Binaries.** A program's binary loads as the same instructions, and no other bytes do. An instruction's word decodes to that instruction, and no other word does.
- **The builder** has no index or conversion that can panic, whatever it's called with. What it builds is only tested.

The proofs stop here:
- Those about `tune` cover calls that return or fail. They don't show that it never panics, or that the search ends or saves anything.
- They take each instruction's cost and opcode from the code, so they'd hold for other numbers too.
- The limit is compared with the PSNR as it's worked out in 64-bit floats, and nothing is proved about the rounding.

## What's checked on every call
- `Program.new`, which building and loading both call, checks that its analysis of rough values is complete, and panics if it isn't. The proofs about steering rest on that check.
- `tune` also runs its result afresh on every sample, and reports those numbers. It would panic rather than return a program that's over the limit, or that costs more in total than yours.

## What's only tested
- Every opcode's word and every cost, against the numbers written out.
- That the limit's edge is where it should be, at each multiple of 10 dB up to 110. Those are the only finite limits that a picture can meet exactly.
- That the definition is the processor described here. The emulator is compared with a separate plain processor on random programs, and the units with a model of their gates.
- That a program is only refused if some path takes a rough value to an address or a branch.
- That the search ends, and that no one instruction could then go deeper. That it prefers the larger saving is tested on just one example.
- That `tune` gives the same result on 1, 2, 3, 4 and 16 cores (test/cores.sh).
- That the builder's registers, labels and loops do what its calls say, on random sequences of calls.
- Listings.
