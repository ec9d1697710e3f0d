# Notes

## Open questions
- **Should repeated frames be dropped?** Undoing 3:2 pulldown leaves four film frames for every five that came in. Raw frames carry no times, so dropping some would put the sound out of step. One frame is written for each that's read, unless `--drop-repeats` is given.
- **What is "raw grayscale"?** Taken as one byte a pixel, line by line, with no header. The size and the field order come from the command line.

## Rules that must always hold
1. Once a clean pattern is established, I get the original frames back exactly, and none is missing.
2. Whatever stands still keeps all of its detail.
3. No frame has a line from the other side of a detected cut.
4. Whatever moves comes out without stripes, and filling a line never adds one.
5. The output is the plain version's, byte for byte, on any processor and any number of cores.
6. A run that fails never damages my footage, and never leaves half an output file.
