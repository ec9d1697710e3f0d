# Notes

## Open questions
None.

## Rules that must always hold
Rules 1 to 6 hold for raw gray, and for each plane of a stream. The only exceptions are the limits in README.md, and the finer ones below.

1. Once a clean pattern is established, I get the original frames back exactly, and none is missing.
2. Whatever stands still keeps all of its detail.
3. No frame has a line from the other side of a detected cut.
4. Whatever moves comes out without stripes, and filling a line never adds one.
5. The output is the plain version's, byte for byte, on any processor and any number of cores.
6. A run never damages my footage, and one that fails never leaves half an output file.
7. A frame's color comes from the same fields as its brightness.
8. A stream's brightness and log are, byte for byte, what the same footage gives as raw gray.
9. A longer film doesn't hold more frames in memory.
10. There's exactly one time for each frame written, and the times never go backward.
11. However long the film, a frame's time before rounding is less than one input frame from when its input frame began.
12. The frames and the log are the same with and without `--times`.

## Other rules
### Finer limits
- Fields of different pictures may be re-paired if that makes no stripes above the noise level, and no repeats can be trusted. That can happen in faint video, where the tape's noise hides the repeats, and where titles with doubled lines roll by half a line a picture.
- Beside an edit that isn't found as a cut, a scroll or faint motion in 3:2 or 2:3:3:2 is only in doubt for the five frames. A faint shot of just three fields there may be taken for one picture, and a pattern that such short shots help to establish can drop a faint picture. Doubtful frames there aren't rebuilt, since that would lose whole pictures of clean film with fine detail.
- 2:2 film has no repeats to go by. So it isn't established while its only motion is too faint to comb, a scroll of up to about one line a picture, or within detail as fine as the lines.

### Cuts and motion
- A cut can fall between a frame's two fields. It's detected when the mean change across it is at least 8 levels more than twice the change in the calmer of the two scenes. So a sudden start or stop of very fast motion counts too, and a still that it splits off may keep its repeats.
- A field's *motion* is the sum of its pixels' changes beyond the noise level. Its *broad motion* leaves out the busiest line, which may be a dropout. Less than 32 of either counts as none.
- A field is a repeat if its change is under a quarter of each neighbor's, and its motion is under about a sixteenth. Under tape noise, it's enough that each neighbor's broad motion is 32 more than 16 times its motion, and that this lasts for three fields on one side.
- *Something small* moves if a field's broad motion is 32 more than twice that of the calmest within 25 fields in its scene. So steady noise doesn't count.
- A change that's mostly below the noise level is *faint motion* if it's over four times that of a repeat 2 to 25 fields away in its scene, and so is each change between them but for other repeats.

### Patterns
- When a pattern is in doubt, the frame is rebuilt, since a softer frame is better than a striped one.
- A field's stripes only count if they add up to a sixteenth of its motion or more, since detail that moves makes a few however it's paired.
- A field that combs four times as much with one neighbor as with the other scores 1 for the patterns that pair it with the other. A repeated field scores 2 for those that expect it. A score of 8 within one scene establishes a pattern, which takes about five frames of motion.
- A field that combs only two to four times as much *leans*, which scores nothing. Nine leans in a row end a pattern, since some video leans by turns, and so does a single lean the wrong way. But 3:2 and 2:3:3:2 go on as long as their repeats do.
- Where something small moves and doesn't comb, even one stripe *hints* at the pairing, if it only shows with that neighbor. It has to add up to 32 levels beyond the noise level, and to more than a tilt would explain. A hint scores 1. A wrong one ends a pattern, unless repeats vouch for it or four fifths of the other clues within 24 fields agree with the pattern.
- Within 24 fields of something small that moves, a contradiction takes 16 off the pattern's score, on either side of it. So there a pattern has to last to the ends of its scene, or be shown for longer. Dialogue in video can still pass that test, even if it keeps uneven time.
- A field between two that are the same combs with both, if either one clearly combs with it. So with the wrong field order, the frames that mix two pictures are rebuilt, and so may be the few around them.
- A pattern applies from up to 50 frames before it's established, and lasts through any pause, until a cut or a field that contradicts it. So an edit can change the pattern within a scene. Where a repeated field is due, a scroll contradicts it too, and so does a mean change above the noise level, something small that moves, or faint motion. So does a repeat where none is due, if the two fields on each side of it show a scroll or faint motion.

### Rebuilding
- A frame shows the moment of its first field. If it's rebuilt, what moves in its second is discarded. So a picture that a cut or an edit has left with one field is rebuilt from it if that's a frame's first, and otherwise isn't shown.
- A pixel whose motion is just above the noise level moves only part of the way from its captured value, by twice the excess.
- Edges are followed up to two pixels sideways for each line, except within three pixels of the sides. Each color plane is filled as a gray frame of its size would be.

### Streams
- With `--size`, the input is raw gray whatever it begins with, and may be empty. Without it, empty input is refused.
- A stream's `W` and `H` have the limits of `--size`, and each plane needs two lines or more.
- A line of the input may have 4,096 bytes, with its newline. `YUV4MPEG2` and `FRAME` have to be followed by a space or the end of the line.
- The output keeps the first line's tags, even one that doesn't begin with a letter, but not its extra spaces. `I` becomes `Ip`, and with `--drop-repeats` any `F` becomes `F0:0`, for an unknown rate. Those two can take the line a few bytes over 4,096. `--rate` doesn't affect `F`.
- A frame's own tags are ignored, even if they give a field order, and are left out of the output.
- Any byte after a stream's last whole frame, even a newline, counts as the start of another, and fails the run. Messages number frames from 0, as the log does.

### Files and pipes
- An input file mustn't be changed during a run, since it may be read twice. It's only read up to the size that it had at the start.
- A named pipe is read 64 KB at a time, so a bad first line in one is only reported once that much has come, or the pipe has closed.
- A pipe may already have been given some frames when the input turns out to be bad. Only the exit code shows that, and no log or times are written. A stream's first line isn't written before its first frame is ready, or the input has ended well.
- If standard error is redirected to the input, the refusal isn't printed.
- A run that's killed outright can leave a hidden `.NAME.….saving~` file beside the output, the log or the times. So can one that's stopped while it waits for a named pipe to get a reader.

### The log
- A later scene's heading is like `scene 2, cut before frame 20` or `scene 2, cut between the fields of frame 12`. A line of rebuilt frames says `rebuilt, no pattern` or `rebuilt, the other half of the picture was cut off`.
- No number in it has a thousands comma.

### Times
- A rate is `N:D`, in digits alone, each from 1 to 2,147,483,647. `--rate` wins over a stream's `F`, and a bad one is refused even without `--times`. `F` only has to be a rate, as `F0:0` isn't, if the times need it.
- Only the time that's printed is rounded. So at over a million frames a second, neighbors can have the same time.
- The times and the output can't both be `-`, wherever standard output leads.
- The place for the times is opened before the work, but they're written after the last frame, since a line of the log can last the whole film. So a named pipe for them needs a reader from the start, which can't wait for the times before it reads the frames. If they can't be written then, the run fails and writes no log, though the output has been saved.
