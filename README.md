# closeenough
This package finds out how much energy thumbnail processing could save by doing its arithmetic sloppily. It emulates an invented 16-bit processor, whose adder can cut its carry chain and whose multiplier can drop its small partial products.

Each addition, subtraction and multiplication in a program has a *level*, from 0, which is exact, to 15. A deeper level takes less energy and may give a less accurate answer. You give `tune` a program, some sample pictures and an error limit. It *relaxes* the instructions, by taking them to deeper levels one at a time, as far as every sample stays within the limit. You get back the altered binary, its measured error and the energy saved.

## Tuning a program
Add the package to your project with `stet add DIR hardware/closeenough`, where DIR is this folder. Then build a program with a `Builder`, and tune it:

```stet
import hardware/closeenough { Builder, ErrorLimit, Picture, Sample }

fn main() {
  // This program halves a picture, by taking the mean of two neighbors in every other row.
  var code = Builder()
  (x, y, column, row) = (code.register(), code.register(), code.register(), code.register())
  (left, right) = (code.register(), code.register())
  (one, half) = (code.register(1), code.register(128))
  code.begin_loop(y, code.thumbnail_height)
  code.begin_loop(x, code.thumbnail_width)
  code.add(column, x, x)  // This makes an address, so it will stay exact.
  code.add(row, y, y)
  code.read_pixel(left, column, row)
  code.add(column, column, one)
  code.read_pixel(right, column, row)
  code.add(left, left, right)  // This and the next only make a pixel, so they may be relaxed.
  code.multiply(left, left, half)
  code.shift_right(left, left, 8)
  code.write_pixel(x, y, left)
  code.end_loop()
  code.end_loop()

  // For a real picture, use Picture.new(width, height, pixels).
  picture = Picture.drawn(64, 64, (across, down) => u8(across * down / 16))
  sample = Sample { picture, thumbnail_width: 32, thumbnail_height: 32 }
  tuned = closeenough.tune(code.finish(), [sample], ErrorLimit { min_psnr: 40.0 })

  Console.print("saved {tuned.energy_saved()} of {tuned.energy_before} fJ")
  Console.print("{tuned.errors[0].psnr().to_fixed(1)} dB, from {tuned.binary.size} bytes")
}
```

It prints this:

```text
saved 287744 of 1323616 fJ
40.6 dB, from 84 bytes
```

Energy is in femtojoules (fJ). The saving is the total over all of the samples, compared with the program as you gave it. The error compares each sample's thumbnail with that of the program's *exact version*, which has every level and every [correction](#corrections) at 0. An `ErrorLimit` gives the lowest peak signal-to-noise ratio (PSNR) that you allow, as `min_psnr` in decibels. It may also give the most that one pixel can be off, as `max_pixel_error`.

**The samples need every picture size and every thumbnail size that the binary will meet.** Sizes are operands too, and a level that's exact for one can be far off for another. The search only sees your samples, so it takes such a level however little that saves, and can't warn you. Tuned on a 4 by 4 picture alone, a program that multiplies width by height goes to level 4, where 3 × 3 is 0. A box filter that gets its divisor that way is ruined at other sizes. With a 3 by 3 picture among the samples too, that multiplication stays exact.

For a larger example, demo/main.stet tunes a filter that saves 6% at 50 dB, 11% at 40 dB and 17% at 30 dB. With one correction, it saves 12%, 20% and 31%. Build it with `stet build demo/main.stet -o tmp/demo`, and run `tmp/demo`.

### The calls
| Call | What it does |
|-|-|
| `Builder()` | It has a method for each instruction, and `register`, `label`, `place`, `begin_loop` and `end_loop`. Its `finish` checks the program and returns it. |
| `tune(program, samples, limit)` | It relaxes the instructions, and chooses the corrections' amounts. If you also pass a `chip`, it only uses that chip's levels. |
| `check(program, samples, limit)` | It changes nothing, and gives each sample's `error`, `energy`, `exact_energy` and `is_within_limit`. |
| `run(program, sample)` | It returns the thumbnail, the energy, and how often each instruction ran. |
| `error.psnr()`, `.worst_pixel`, `.shift()` | They describe an error. The shift is the mean of the thumbnail's pixels less the exact version's, so a negative one means darker. |
| `program.binary()`, `Program.from_binary(bytes)` | They save and load a program, and loading checks it too. src/program.stet and src/encoding.stet describe the format. |
| `program.listing()` | It shows each instruction with its level or amount, and marks the arithmetic and corrections that have to stay exact. |
| `Unit.add.apply(level, a, b)`, `.energy(level)` | They give the adder's bits and cost at a level. `Unit.subtract` and `Unit.multiply` have them too. |

### Failures
A run has a *fault* if it reads outside the picture, writes outside the thumbnail, or is still going after ten billion instructions. You can pass another `max_steps` to `run`, `tune` and `check`. The last two report the first fault that they meet, without running the other samples.

| Failure | When it happens |
|-|-|
| `:no_samples` | You gave no samples. |
| `:faulted` | Your program has this fault on the sample. |
| `:faulted_when_exact` | Only its exact version faults on the sample. That can take another path after an `accept`. |
| `:already_over_limit` | The levels or amounts that you wrote put the sample over the limit. Only `tune` fails for this, and `check` just reports it. |

Three more failures can come from [tuning for a chip](#tuning-for-a-chip).

## The processor
The processor has 32 registers of 16 bits, two banks of 65,536 words of scratch memory, a picture to read and a thumbnail to write. A picture is one plane of 8-bit pixels. r0 and r1 start as the picture's width and height, r2 and r3 as the thumbnail's, and everything else as 0. A program has up to 65,535 instructions, and ends when it passes its last.

The level of an `add`, a `subtract` or a `multiply` is how many of its low columns are sloppy.

| Instruction | At level k | Femtojoules |
|-|-|-|
| `add` | The low k columns have no carry chain, and give `a or b` | 64 − 3k |
| `subtract` | They have no borrow chain, and give `a and not b` | 64 − 3k |
| `multiply` | The partial products in those columns are dropped | 680 − 5k(k + 1)/2 |
| `correct` | | 16 with an amount of 0, and otherwise 64 |
| `set`, `move`, `accept`, `jump`, `bit_and`, `bit_or`, `bit_xor`, shifts | | 16 |
| `min`, `max`, `branch` | | 32 |
| `read_pixel`, `write_pixel`, `load`, `store` | | 80 |
| `divide` | | 1024 |

A value is *rough* if it comes from arithmetic above level 0 or a correction that isn't 0, directly or through other instructions or memory. A program is refused if a rough value could be an address, a pixel's column or row, or a branch's operand. `accept` makes a copy that may be any of those, and so lets the search relax what led to it.

Three mistakes aren't caught:
- **A label is only a number.** One from another `Builder` is taken for this one's label of the same number, if it has one.
- **A loop's body may change its counter or its count,** and the loop goes on from the new values. So nested loops that share a counter give a wrong thumbnail and no error.
- **A binary has no length or checksum.** One that's cut short at a whole word, or has a bit flipped, can load as another valid program.

## Corrections
Sloppy adders and multipliers only ever give too little, so most of their error is plain darkening. `code.correct(to, from)` copies a register and adds an *amount*, which `tune` chooses to cancel that. The sum wraps at 16 bits. Each correction makes tuning slower, and [many of them make it far slower](#how-long-it-takes).

**Where to put one.** A correction that isn't 0 costs 48 fJ more than a move each time it runs, and it has to reach the pixels that are off.
- The best place is on a constant that goes into every pixel, before the loops, where it runs once. The demo corrects its rounding constant with `code.correct(half, half)`. That's ahead of its last shift, so it can also make up for a fraction of a shade.
- If there's no such constant, put it just before the write. It then runs for every pixel, and moves it by whole shades.
- Keep it away from addresses and branches. One that could decide either without an `accept` has to stay 0.

**Black turns gray.** A black pixel loses nothing in a sloppy unit, but it still gets the amount. Tuned on daylight at 40 dB, the demo's filter turns a black frame into a gray of 13, which is far over the limit. So include your darkest pictures among the samples, and `check` a tuned program on others. With a black frame as a sample, the demo keeps black at 2 or less, and saves 14%.

**An amount that you give is only a starting point.** You may pass one from −32,768 to 32,767 as a third argument, or an earlier tuning may have left one, and `tune` may change any that a sample reaches. It also tunes the program with every amount at 0, and takes that result if it's cheaper and costs no sample more than your program did. Your program still has to run, and be within the limit, as you wrote it.

## Tuning for a chip
By default, `tune` may use all sixteen levels of each unit. To tune for a chip that has fewer, list the levels of its adder, which also subtracts, and those of its multiplier:

```stet
chip = closeenough.Chip(adder_levels: [2, 6], multiplier_levels: [5, 7])
tuned = closeenough.tune(program, samples, ErrorLimit { min_psnr: 40.0 }, chip: chip)
```

Each is a list of `Level`s, in which order and repeats don't matter. Every chip has level 0, so `[]` makes a unit only exact. A list that you leave out means all sixteen. On the chip above, the demo's filter saves 10% at 40 dB, and 16% with its correction.

**A small difference between two chips may only be the search's luck.** The search doesn't try every combination, so fewer levels can save more. With its correction before the write, the demo's filter saves 7.0% at 50 dB with all sixteen levels, and 9.3% with just adder level 2 and multiplier level 6. In the same way, a tighter limit can save more than a looser one, and one correction can save more than two.

**A level that you wrote drops if the chip lacks it.** It goes to the next shallower level that the chip has, whether or not a sample reaches it, and the search goes on from there. `energy_before` is still that of your program as you gave it, and that program still has to be within the limit.

A drop costs energy, and can add error if the level was canceling another's or an amount was making up for it. You never get a binary that's over the limit, or dearer than yours on any sample. So `tune` may fail instead, and name the sample:

| Failure | When it happens |
|-|-|
| `:dearer_on_chip` | The search didn't win back what the drops cost that sample, even if the total is lower. |
| `:over_limit_on_chip` | The drops put it over the limit, and the search found no way back. |
| `:faulted_on_chip` | The drops made it fault, by changing an accepted value. |

You always get a binary if no sample faults after the drops, and taking one instruction from there to a deeper level of the chip leaves every sample within the limit and no dearer than with your program.

The first failure is likely for a program that was tuned with all sixteen levels. To start afresh, tune `program.made_exact()`, which can't fail in those ways.

## How the search works
The search prefers the relaxations that save most for the error that they add. It stops when no one instruction can go to a deeper level of the chip with the amounts as they are, and no one correction can go back to 0 and save energy. That may not be the best of all combinations, and it says nothing about pictures that aren't samples. The result is the same on any number of cores.

It first searches without choosing any amounts. Then it searches again with each correction, starting with the one that runs least, and last with all of them. Those searches fit the amounts to each relaxation by trying them on the samples, so it doesn't matter whether a value is scaled or subtracted on its way. A correction is only used if the search ends cheaper with it. If the first search doesn't make up for the drops, it also begins again from the cheapest change of one instruction that does.

An instruction that no sample reaches in the result has the level or amount that you gave it, apart from a drop. If the search changed one before it steered the samples away, it puts that back and goes on.

### How long it takes
The search runs samples on separate cores, and one run of the emulator tries 16 levels or amounts of an instruction, in the lanes of a vector. On four cores, bench/main.stet tunes the demo's filter on eight 1920 by 1080 frames in 7 to 12 seconds. These things take longer:
- **Corrections are slow to tune, so use few.** Each can cost another search, and just one makes that benchmark take about six times as long. An unrolled 8 by 8 mean, on the demo's four small frames at 40 dB, took 3 seconds with one correction, and 272 seconds with one after each of its 64 products. With a correction after every addition, the time grows with the cube of the program's length or worse.
- **Given amounts add a second search,** from zeros. If only an amount makes a loop end, `tune` also waits for one run of `max_steps`.
- **The time grows with the square of the program's length,** since each trial runs all of it. On a tiny sample, 16,000 additions take about 9 seconds. The longest program, with one multiplication and 65,532 corrections, takes about 80 seconds on one pixel, or twice that if it's given with amounts.
- **An accepted result that changes the program's path** has its instruction tried a level at a time, which is about ten times slower.

## What's proved
Stet's prover shows that these rules hold for every input. src/processor.stet defines what each instruction does, and proved.stet and src/proved.stet state the main rules in its terms.

- **The emulator.** `run` always stops, with just the thumbnail, energy, counts or fault that this definition gives. So an approximate operation's bits depend only on its level and its operands. `run` can only panic if memory runs out, or a count overflows after 2^53 instructions or more.
- **The lanes.** The 16 settings that `tune` tries in one run each follow the definition too. It only has to try them singly if the program has an `accept`.
- **Steering.** On every path through a `Program`, however it was made, no rough value is an address or a branch's operand. And on any sample, a program uses the same addresses and takes the same branches as its exact version, until the two accept different values.
- **The report.** The binary that `tune` returns loads, and runs on every sample without a fault. Running it gives the errors and the energy that were reported, and `energy_before` is what your program takes.
- **The check.** `check` gives each sample's true error and energies, and says that it's within the limit just when that error is. It only fails if there are no samples, or for a fault.
- **Faults.** A `:faulted` from `tune` or `check` is the fault that your program has on that sample. A `:faulted_when_exact` is its exact version's, on a sample where your program has none.
- **The error** that `tune` and `check` give is measured against your program with every level and every amount at 0.
- **The limit.** On every sample, the result is within the limit and costs no more than your program. If no level had to drop, that's true after each change that the search from your program keeps. If one did, it's checked on every call, and `tune` fails unless it's true. What comes from the zeros is checked in the same way, and is only used if it passes.
- **The result** is your program with nothing changed but its levels and amounts. A level only gets shallower if the chip lacks it, and then goes no further than the chip's next shallower level.
- **What no sample reaches** in the result is as you gave it, apart from that drop.
- **Amounts never lose to zeros.** Suppose that your program runs and is within the limit, and that tuning it with every amount at 0 gives a binary that costs no sample more than it does. Then `tune` doesn't fail, and ends with no more energy than that binary.
- **The chip.** Every level in the result is 0 or is in your list for its unit. Listing all sixteen for both units makes the same `Chip` as listing nothing.
- **Failures.** If no level has to drop, `tune` only fails if there are no samples, or the sample that it names starts over the limit, or really does fault with your program or its exact version. A failure that ends in `_on_chip` only follows a drop, and is true of the sample that it names just after the drops.
- **The units.** For all operands and levels, their bits are those in the table above, and level 0 is exact. Before it wraps at 16 bits, a sum or a difference is off by less than 2^k, and a product by at most k × 2^k. A deeper level always costs less.
- **Binaries.** A program's binary loads as the same instructions, and no other bytes do. An instruction's word decodes to that instruction, and no other word does.
- **The builder** has no index or conversion that can panic. But your own call panics if it passes a number that's out of range, such as a level of 16. What it builds is only tested.

The proofs stop here:
- Those about `tune` cover calls that return or fail. They don't show that it never panics, or that the search ends, saves anything or finds good amounts.
- They don't show that the search makes up for a drop, even when one step would. Nearly every drop that a sample reaches makes it dearer at first, so they'd allow `tune` to fail after any of those. It can fail though some other choice of levels would do.
- The limit and the saving hold on your samples only. Other pictures can be far off, above all if they reach an instruction that no sample reaches in the tuned program.
- They take each instruction's cost and opcode from the code, so they'd hold for other numbers too.
- The limit is compared with the PSNR as it's worked out in 64-bit floats, and nothing is proved about the rounding.

## What's checked on every call
- `Program.new`, which building and loading both call, checks that its analysis of rough values is complete, and panics if it isn't. The proofs about steering rest on that check.
- The code that fits amounts only proposes a program. That's measured afresh, and dropped unless it's cheaper and within the rules.
- `tune` also runs its result afresh on every sample, and reports those numbers. It would panic rather than return a program that's over the limit, or that costs more in total than yours.

## What's only tested
- Every opcode's word and every cost is compared with the numbers written out.
- The limit's edge is where it should be at each multiple of 10 dB up to 110. Those are the only finite limits that a picture can meet exactly.
- The definition is the processor that's described here. The emulator is compared with a separate plain processor on random programs, and the units with a model of their gates.
- A program is only refused if some path takes a rough value to an address or a branch.
- The search ends, and then no one instruction could go to a deeper level of the chip, and no one correction could go back to 0. Just one example shows that it prefers the larger saving.
- Offering corrections never loses to having moves in their place, on random programs. The proof only compares the result with the first search, which chooses no amounts.
- The search makes up for a drop whenever one deeper level would. That's tested on random programs, and with amounts on small examples.
- Amounts are fitted well, on the demo and on small programs that scale, subtract and clamp them.
- `shift` divides the proved sum of the errors by the number of pixels.
- `tune` gives the same result on 1, 2, 3, 4 and 16 cores.
- The builder's registers, labels and loops do what its calls say, on random sequences of calls.
- Listings and the failures' messages read as they should, and the first example above prints what's shown.

## Finding your way in the code
closeenough.stet has all that a caller can use. To follow `tune`, begin with src/search.stet, which lists the searches in their order.

| Files in src/ | What they do |
|-|-|
| tuning, checking, results | They hold `tune`, `check`, and what those return. |
| task, candidate, terms | They hold what the search works from, what it may keep, and the terms of its claims. |
| drops, relaxing, rounds | They drop levels to suit a chip, and relax instructions in the order of their worth. |
| corrections, explore, fit | They offer the corrections, relax with them, and fit one amount. |
| runs, measurement, trial | They run and measure a program on the samples. |

The tests of tuning are in tests/, with a file for each subject. They share tests/helpers.tests, and the random ones use the generators in tests/generate.tests and the plain model in tests/plain_tuning.tests.
