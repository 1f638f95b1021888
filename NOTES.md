# Notes

## Open questions
SPEC.md is a brief, so these were decided here. Each is for the owner to confirm.
- **What is the error limit measured in?** A lowest PSNR for each sample, and optionally the most that any one pixel may be off. Both compare with the same program run with exact arithmetic.
- **What are the energy costs?** The spec gives none, so the table in README.md is invented. It counts the work of each instruction, and nothing for fetching it.
- **How wide is the processor, and what is a picture?** Words have 16 bits, and a picture is one plane of 8-bit pixels. A color frame is supplied as one sample for each plane.

## Rules that must always hold
1. An approximate value never decides an address or a branch, unless my program accepts it first.
2. A relaxation is kept only if every sample that I supplied stays within my error limit.
3. An approximate operation gives the same bits whenever it gets the same operands.
4. The error and the energy that I'm told are what I get when I run the binary that I'm given.
5. The binary that I get back is my program, with nothing changed but the levels of its arithmetic, and it never costs more energy than mine did.
