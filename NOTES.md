# Notes

## Open questions
- **Should repeated frames be dropped?** Undoing 3:2 pulldown leaves four film frames for every five that came in. Raw frames carry no times, so dropping some would put the sound out of step. One frame is written for each that's read, unless `--drop-repeats` is given.
- **What is "raw grayscale"?** Taken as one byte a pixel, line by line, with no header. The size and the field order come from the command line.
- **When is a pattern "clean" and "established"?** See the rules below. Their numbers were chosen on synthetic footage, and should be tried on the service's own tapes. When in doubt a frame is rebuilt, since a softer frame is better than a striped one.
- **What should happen beside an edit that doesn't look like a cut?** A few fields there can't be told from the film next to them, so rules 1 and 4 can fail for up to five frames on each side, and for longer in a one-line scroll. Rebuilding every doubtful frame would make that rarer, but would lose whole pictures of clean film with fine detail, so they're re-paired.
- **Is a thin still line over motion a "still area"?** A missing pixel is only kept if those above and below it are still too. So in video, a still stroke that's one line high and lies over something moving is lost if it's in the second field, and rule 2 fails there. Keeping it would leave stripes in whatever moves fast across a still background.
- **Should a video caption over 2:2 film be rebuilt?** The film is re-paired exactly, so a small caption that moves in each field keeps its stripes, and rule 4 fails there. The alternative is to fill within re-paired frames, which gives up rule 1 for film with fine detail.
- **What should a very short scene keep?** One of one or two fields, such as a flash or a clip of one frame, is all interpolated, so rule 2 fails. In one of three fields, something fast that only the middle field shows can stay striped, so rule 4 fails. There are too few fields to keep both.
- **Does `--drop-repeats` have to keep a steady rate?** It only drops frames where a pattern is established. A short shot keeps its repeats, and so may a still that's split off by a sudden stop, so the output can be longer than four fifths. Dropping by count would keep the rate, but could lose pictures.

## Rules that must always hold
1. Once a clean pattern is established, I get the original frames back exactly, and none is missing.
2. Whatever stands still keeps all of its detail.
3. No frame has a line from the other side of a detected cut.
4. Whatever moves comes out without stripes, and filling a line never adds one.
5. The output is the plain version's, byte for byte, on any processor and any number of cores.
6. A run never damages my footage, and one that fails never leaves half an output file.

## Other rules
- An output frame shows the moment of its input frame's first field, and always has that field's lines. In video, what moves in the second field is discarded.
- A cut can fall between a frame's two fields. It's detected when the mean change across it is at least 8 levels more than twice the change in the calmer of the two scenes. A sudden start or stop of very fast motion counts as a cut too.
- A field that combs four times as much with one neighbor as with the other scores 1 for the patterns that pair it with the other. A repeated field scores 2 for those that expect it. A score of 8 within one scene establishes a pattern, which takes about five frames of motion.
- A field that combs only two to four times as much *leans*. That scores nothing, and nine leans in a row end a pattern, since some video leans by turns. So 2:2 film with that much fine detail is rebuilt.
- A pattern applies from up to 50 frames before it's established, and lasts through any pause, until a cut or a field that contradicts it. So an edit can change the pattern within a scene. Where a repeated field is due, a scroll contradicts it too, and so does a mean change above the noise level, or faint motion. Within a scroll or faint motion, so does a repeat where none is due.
- A change below the noise level is *faint motion* if it's over four times that of a repeat 2 to 25 fields away in its scene, and so is each change between them but for other repeats.
- A picture that a cut or an edit has left with one field is rebuilt from that field. If that's a frame's second field, the picture isn't shown.
- 2:2 film has no repeats to go by, so it isn't established while its only motion is too faint to comb, a scroll of about one line a picture, or within detail as fine as the lines. It's rebuilt there.
- Within five frames of an edit that isn't found as a cut, fields of different pictures may be re-paired. So may any in a still, a one-line scroll or motion too faint to comb on either side of that edit, unless it moves and is in 3:2 or 2:3:3:2. A faint shot of just three fields there may be taken for one picture.
- Even without an edit, fields of different pictures may be re-paired if that makes no stripes and the repeats can't be trusted: where the tape's noise hides them, or where titles with doubled lines roll by half a line a picture.
- Video isn't told from film where pairing its fields makes no stripes above the noise level. Nor is a small video caption over 2:2 film that moves far more, and that caption keeps its stripes.
- A scene of one or two fields can't show what's still, so all of its missing lines are interpolated.
- A pixel whose motion is just above the noise level moves only part of the way from its captured value, by twice the excess.
- Edges are followed up to two pixels sideways for each line, except within three pixels of the frame's sides.
- A pipe may already have been given some frames when the input turns out to end inside one. Only the exit code shows that, and no log is written.
- An input file mustn't be changed during a run, since it may be read twice. It's read up to the size that it had at the start, and the run fails if it has become shorter.
- If standard error is redirected to the input, the run exits with 2 and prints nothing.
- A run that's killed outright can leave a hidden `.NAME.….saving~` file beside the output or the log. So can one that's stopped while it waits for a named pipe to get a reader.
- Empty input gives empty output.
