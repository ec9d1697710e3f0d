# Notes

## Open questions
None.

## Rules that must always hold
Rules 1 to 6 hold for raw gray, and for each plane of a stream. The only exceptions are the settled limits below.

1. Once a clean pattern is established, I get the original frames back exactly, and none is missing.
2. Whatever stands still keeps all of its detail.
3. No frame has a line from the other side of a detected cut.
4. Whatever moves comes out without stripes, and filling a line never adds one.
5. The output is the plain version's, byte for byte, on any processor and any number of cores.
6. A run never damages my footage, and one that fails never leaves half an output file.
7. A frame's color comes from the same fields as its brightness.
8. A stream's brightness and log are, byte for byte, what the same footage gives as raw gray.
9. A longer film doesn't hold more frames in memory.
10. There's exactly one time for each frame written, and the times never go backward.
11. However long the film, a frame's time before rounding is less than one input frame from when its input frame began.
12. The frames and the log are the same with and without `--times`.

## Other rules
### Settled limits
- Within five frames of an edit that isn't found as a cut, fields of different pictures may be re-paired. So may any in a still, a one-line scroll or motion too faint to comb on either side of that edit, unless it moves and is in 3:2 or 2:3:3:2. A faint shot of just three fields there may be taken for one picture, and a pattern that such short shots help to establish can drop a faint picture. Doubtful frames there aren't rebuilt, since that would lose whole pictures of clean film with fine detail.
- Even without an edit, fields of different pictures may be re-paired if that makes no stripes and the repeats can't be trusted: where the tape's noise hides them, or where titles with doubled lines roll by half a line a picture.
- What's too small or faint to count as motion, by the rules under Repair, has no say in the pairing. An established pattern goes on through it, and otherwise the frame is rebuilt.
- Video whose only motion goes back and forth in time with a pattern may be taken for that film. The time needn't be exact: a small mouth that opens and closes unevenly can be re-paired for up to about a second, mostly on a grainy or noisy tape. It then keeps a few stripes, and can lose frames to `--drop-repeats`.
- With the wrong field order, a frame in which only something small moves may be re-paired with its stripes.
- A missing pixel is only kept if those above and below it are still too. So in video, a still stroke that's one line high and lies over something moving is lost if it's in the second field.
- Video isn't told from film where pairing its fields makes no stripes above the noise level. Nor is a small video caption over 2:2 film that moves far more. Nothing is filled in a re-paired frame, so that caption keeps its stripes.
- A scene of one or two fields can't show what's still, so all of its missing lines are interpolated. In one of three fields, something fast that only the middle field shows can stay striped.
- Cuts, patterns and repeats are found from brightness alone. So a cut that only shows in color isn't detected, and color that moves between the fields of a re-paired frame keeps its stripes.
- One frame is written for each that's read, unless `--drop-repeats` is given. That only drops frames where a pattern is established, so the rate isn't steady. A short shot keeps its repeats, and so may a still that's split off by a sudden stop.

### Repair
- When a pattern is in doubt, the frame is rebuilt, since a softer frame is better than a striped one.
- An output frame shows the moment of its input frame's first field, and always has that field's lines. In video, what moves in the second field is discarded.
- A cut can fall between a frame's two fields. It's detected when the mean change across it is at least 8 levels more than twice the change in the calmer of the two scenes. A sudden start or stop of very fast motion counts as a cut too.
- A field's *motion* is the sum of its pixels' changes beyond the noise level. Its *broad motion* leaves out the busiest line, which may be a dropout. Less than 32 of either counts as none.
- A field is a repeat if its change is under a quarter of each neighbor's, and its motion is under about a sixteenth. Under tape noise, it's enough that each neighbor's broad motion is 32 more than 16 times its motion, and that this lasts for three fields on one side.
- Something small moves if a field's broad motion is 32 more than twice that of the calmest within 25 fields in its scene. So steady noise doesn't count.
- A field's stripes only count if they add up to a sixteenth of its motion or more, since detail that moves makes a few however it's paired.
- A field that combs four times as much with one neighbor as with the other scores 1 for the patterns that pair it with the other. A repeated field scores 2 for those that expect it. A score of 8 within one scene establishes a pattern, which takes about five frames of motion.
- A field that combs only two to four times as much *leans*. That scores nothing, and nine leans in a row end a pattern, since some video leans by turns, as does a single lean the wrong way. So 2:2 film with that much fine detail is rebuilt, but 3:2 and 2:3:3:2 go on as long as their repeats do.
- Where something small moves and doesn't comb, even one stripe *hints* at the pairing, if it only shows with that neighbor. It has to add up to 32 levels beyond the noise level, and to more than a tilt would explain. A hint scores 1. A wrong one ends a pattern, unless repeats vouch for it or four fifths of the other clues within 24 fields agree with the pattern.
- Within 24 fields of something small that moves, a contradiction takes 16 off the pattern's score, on either side of it. So there a pattern has to last to the ends of its scene, or be shown for longer.
- A field between two that are the same combs with both, if either one clearly combs with it. So with the wrong field order, the frames that mix two pictures are rebuilt, and so may be the few around them.
- A pattern applies from up to 50 frames before it's established, and lasts through any pause, until a cut or a field that contradicts it. So an edit can change the pattern within a scene. Where a repeated field is due, a scroll contradicts it too, and so does a mean change above the noise level, something small that moves, or faint motion. So does a repeat where none is due, if the two fields on each side of it show a scroll or faint motion.
- A change that's mostly below the noise level is *faint motion* if it's over four times that of a repeat 2 to 25 fields away in its scene, and so is each change between them but for other repeats.
- A picture that a cut or an edit has left with one field is rebuilt from that field. If that's a frame's second field, the picture isn't shown.
- 2:2 film has no repeats to go by, so it isn't established while its only motion is too faint to comb, a scroll of up to about one line a picture, or within detail as fine as the lines. It's rebuilt there.
- A pixel whose motion is just above the noise level moves only part of the way from its captured value, by twice the excess.
- Edges are followed up to two pixels sideways for each line, except within three pixels of the frame's sides.
- Each color plane is drawn as a gray frame of its size would be, from the fields that were chosen for the brightness. In a rebuilt frame, its own changes say what moves in it. A dropped frame loses all its planes.

### Input and output
- With `--size`, the input is raw gray, whatever it begins with: one byte a pixel, line by line, with no header. Without it, the input is a YUV4MPEG2 stream, and so is the output.
- Extra spaces in a stream's first line are accepted, and left out of the output. A tag that doesn't begin with a letter is passed on as unknown.
- `YUV4MPEG2` and `FRAME` have to be followed by a space or the end of the line. A frame's own tags are ignored, even if they give a field order.
- Any byte after a stream's last whole frame, even a newline, counts as the start of another, and fails the run. Messages number frames from 0, as the log does.
- A named pipe is read 64 KB at a time, so a bad first line in one is only reported once that much has come, or the pipe has closed.
- The limit of 4,096 bytes is only on the lines that are read. `Ip` and `F0:0` can take the output's first line a few bytes over it.
- A pipe may already have been given some frames when the input turns out to end inside one, or to have a wrong frame line. Only the exit code shows that, and no log or times are written. A stream's first line isn't written before its first frame is ready, or the input has ended well.
- An input file mustn't be changed during a run, since it may be read twice. It's read up to the size that it had at the start, and the run fails if it has become shorter.
- No number in the log has a thousands comma.
- If standard error is redirected to the input, the run exits with 2 and prints nothing.
- A run that's killed outright can leave a hidden `.NAME.….saving~` file beside the output, the log or the times. So can one that's stopped while it waits for a named pipe to get a reader.
- Empty raw input gives empty output. Without `--size`, it's refused.

### Times
- The frames written for a line of the log share its time evenly. If it starts at frame S and covers R frames, of which W are written, the K-th from 0 starts at S + K × R / W input frames. Only the time that's printed is rounded, to the nearest thousandth of a millisecond, halves up. So at over a million frames a second, neighbors can have the same time.
- A rate is `N:D`, in digits alone, each from 1 to 2,147,483,647. A bad `--rate` is refused even without `--times`. A stream's `F` only has to be a rate if there's `--times` and no `--rate`.
- The times can't share a file or a pipe with the input, the output or the log. The times and the output can't both be `-`, wherever standard output leads.
- The times are written after the last frame, since a line of the log can last the whole film. So a program that reads both from pipes can't wait for the times first.
- A file for the times is opened before the work, and saved whole or not at all. If it fails after that, the run exits with 3 and writes no log, though the output has been saved. A pipe that's closed before it takes the times gives 3 too.
