# Notes

## Rules that must always hold
1. An approximate value never decides an address or a branch, unless my program accepts it first.
2. A relaxation or an amount is kept only if every sample that I supplied stays within my error limit.
3. An approximate operation gives the same bits whenever it gets the same operands.
4. The error and the energy that I'm told are what I get when I run the binary that I'm given. Error is always measured against exact arithmetic with no correction, however often the program has been tuned, saved and loaded.
5. The binary that I get back is my program, with nothing changed but its levels and amounts, and it never costs more energy than mine did. An instruction that no sample reaches in it is as I gave it, apart from a drop to suit my chip.
6. Every level in a binary that I get back is one that my chip has. Leaving out a unit's list of levels is the same as listing all sixteen.
7. Offering corrections never loses. Tuning a program whose amounts are all 0 ends with no more energy than tuning it with moves in their place.
8. Giving amounts never loses to giving zeros. If tuning my program with every amount at 0 gives a binary that costs no sample more than mine did, I get one with no more energy than that, unless rule 9 refuses mine.
9. A program that faults or is over the limit as written is refused, even if zeros or a drop would give a binary.
10. A reported fault is my program's own, unless it says otherwise.

## Other rules
- Arithmetic wraps at 16 bits. `min` and `max` are signed. `divide` is unsigned, and dividing by 0 gives 65535.
- `write_pixel` reads its value as signed, and clamps it to 0 to 255. A pixel that's never written is 0.
- A picture's sides are from 1 to 65,535.
- The check for rough values supposes that any branch can go either way, and covers code that's never reached. Once a rough value has been stored in a bank, everything that's loaded from that bank is rough.
- An opcode is never given to another instruction, so that a saved binary keeps its meaning. A binary with a bit set that its instruction doesn't use is refused.
- A thumbnail whose PSNR or worst pixel is exactly at the limit is within it.
- The exact version is run on the samples first. So if it faults on one and the program faults on another, it's the exact version's sample that's named.
- The search only keeps a change that lowers the total energy, and leaves every sample within the limit and without a fault. The change mustn't raise a sample's cost above that of the program as it was given, or raise it at all in a program with no correction. Drops are exempt, so the search goes on even if they leave a sample dearer or over the limit. One step that makes up for them by itself may raise the total, or a sample's cost, from where they left it.
- If the search from my amounts and the one from zeros end with the same energy, I get the first one's binary. If neither gives one, I get the first one's failure.
- A program may name registers by their numbers. `Builder.register` skips those that it has named so far, and its loops count with one that it never names or asks for. If there's none, `finish` fails.
- A loop whose counter and count are the same register is refused.
