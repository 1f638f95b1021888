# Notes

## Open questions
SPEC.md is a brief, so these were decided here. Each is for the owner to confirm.
- **What is the error limit measured in?** A lowest PSNR for each sample, and optionally the most that any one pixel may be off. Both compare with the same program run with exact arithmetic.
- **What are the energy costs?** The spec gives none, so the table in README.md is invented. It counts the work of each instruction, and nothing for fetching it.
- **How wide is the processor, and what is a picture?** Words have 16 bits, and a picture is one plane of 8-bit pixels. A color frame is supplied as one sample for each plane.
- **Should labels be names?** A label is only a number, so one from another `Builder` is refused if this one has made no label of that number, and is otherwise taken for that label. Names such as `"top"` would leave nothing to mix up, but would change the calls.
- **May a loop's body change its counter or its count?** It may, and the loop goes on from the new values, as in C. That lets a program save and restore them, but two nested loops that share a counter by mistake give a wrong thumbnail and no error. The builder could refuse both.
- **Should a binary have a length and a checksum?** It has neither, so one that's cut short at a whole word, or has a level's bit flipped, can load as another valid program. Adding them would need a new format.

## Rules that must always hold
1. An approximate value never decides an address or a branch, unless my program accepts it first.
2. A relaxation is kept only if every sample that I supplied stays within my error limit.
3. An approximate operation gives the same bits whenever it gets the same operands.
4. The error and the energy that I'm told are what I get when I run the binary that I'm given.
5. The binary that I get back is my program, with nothing changed but the levels of its arithmetic, and it never costs more energy than mine did.

## Other rules
- Arithmetic wraps at 16 bits. `min` and `max` are signed. `divide` is unsigned, and dividing by 0 gives 65535.
- `write_pixel` reads its value as signed, and clamps it to 0 to 255. A pixel that's never written is 0.
- Reading outside the picture, or writing outside the thumbnail, stops the run with a fault.
- A picture's sides are from 1 to 65,535.
- The check for rough values supposes that any branch can go either way, and covers code that's never reached. Once a rough value has been stored in a bank, everything that's loaded from that bank is rough.
- A saved binary keeps its meaning, so an opcode is never given to another instruction.
- A binary with a bit set that its instruction doesn't use is refused.
- A thumbnail whose PSNR or worst pixel is exactly at the limit is within it.
- `tune` fails if there are no samples, if the program or its exact version faults on one, or if levels that the program already had put one over the limit.
- A relaxation has to lower the total energy, and mustn't make any sample fault or cost more. So arithmetic that no sample reaches keeps its level.
- `tune` never makes an instruction more exact than it was given, and gives the same result on any number of cores.
- The energy saved is the total over all samples, compared with the program as it was given.
- A program may name registers by their numbers. `Builder.register` skips those that it has named so far, and its loops count with one that it never names or asks for. If there's none, `finish` fails.
- A loop whose counter and count are the same register is refused.
