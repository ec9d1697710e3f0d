# Reviews

## 2027-01-07, of commit c170d3f
I found four more bugs. Each leaves stripes and exits with 0. The code hasn't changed since the review below, so its two bugs are still open.

### What I tried
- Synthetic footage at 720x576 against its true pictures: a talking head in video and in each pattern, rolling and crawling titles, captions, flicker, a flash, dropouts, duplicated pictures and the wrong field order.
- Pipes that stall for 200 s at either end, non-blocking pipes, process substitution, standard input partway through a file, links, a limit on file size, and an input that's replaced or cut short while in use. Also one core, two runs with one output, 30 runs that gave the same bytes, and 50,000 frames through a pipe (39 MB). I found no bug in any of these.

### Bugs
The script below makes the inputs. Run each as `decomb --size 720x576 NAME.gray out.gray`, and compare the output with `NAME.true`. A frame counts as striped if a wrong pixel stands out from those above and below it by over 12 levels.

**1. In a still shot of someone talking, decomb finds patterns that aren't there, and loses one that is.** Each reel is one shot with no edit or noise, in which a mouth 30 pixels wide opens and closes. The two films pan for their first 10 pictures, which establishes their pattern. So they should come back exactly, by SPEC.md and rule 1 of NOTES.md. The video should have no stripes and lose no frame, by rule 4. No settled limit covers this, since the stripes are 40 levels deep.

| Input | What decomb did |
|-|-|
| `talk22`: 2:2 in step, so it has no combing at all | It logs frames 13 to 21 as 24-in-25, and **adds stripes** to 15, 16, 17, 20 and 21. It rebuilds all 78 frames after that, and only 14 of the 100 come out as they went in. `--drop-repeats` drops picture 14, which isn't a repeat |
| `talkvideo`: video, with no film in it | It logs 57 of the 100 frames as re-paired, in 24-in-25 and 2:2, and 35 are striped. `--drop-repeats` drops a frame |
| `talk32`: 3:2, with exact repeats | It loses the pattern five times, and rebuilds 32 of the 125 frames. `--drop-repeats` writes 105 frames for the 100 pictures |

With a little grain or noise, my 2:2 and 3:2 films came out right. Video with noise still had a false pattern in 3 of 18 reels.

**2. 24-in-25 dialogue on a slightly noisy tape is taken for 2:2, and the mouth is striped for the rest of the shot.** `talk25` is the same shot with no edit, a pan of 8 pictures, and tape noise of one level either way. Every frame should be its picture, or else be rebuilt, by rule 4 and "when a pattern is in doubt". decomb logs all 100 frames as `2:2 pattern AA BB`. In every other half second it pairs different pictures, and 28 frames (such as 37, 40, 41 and 44) have stripes up to 42 levels deep. `--drop-repeats` drops none of the 4 repeats. This is like the cartoon below, but it needs no held pictures.

**3. Moving titles in video keep their stripes, though the log says that they're rebuilt.** `credits` is a row of the letter E, 14 lines high, that rises 3 lines a field. Each E should have three bars, by rule 4. In all 30 frames it has five, and the two false ones stand out by 219 levels. In a line of ordinary words, 14 to 28 lines high, I saw false bars at 3, 4, 5 and 6 lines a field, depending on the size. At 6, an O got a bar through its middle. Evenly spaced strokes that crawled sideways by 3 pixels a field stayed striped too. These pixels meet README.md's test for "still", so its proved rules hold, but the titles plainly move, and no limit names them.

**4. Bottom-first 2:3:3:2 film passes for clean 2:2 if `--order` is left out.** `bottom` is a steady pan. The order is the user's slip, but README.md's only sign of that is "if a film shows no pattern", and a frame in doubt should be rebuilt. decomb logs all 60 frames as `re-paired, 2:2 pattern AA BB`, and every fifth (2, 7, 12 and so on) comes out combed from top to bottom, just as it went in. With `--order bottom`, all 60 are exact.

### For the owner to decide
README.md or NOTES.md names each of these, and the review below doesn't. I saw each happen, and it could hurt a user.
- **An edit that isn't found as a cut can stripe all the dialogue after it.** After one field was lost from the talking head in 2:2, with noise of one level, 47 of the remaining 79 frames were striped, up to the last. README.md says that it "can last longer" in very faint motion, but this mouth moves by 40 levels.
- **Duplicated pictures and flicker count as cuts.** A fast pan in clean 2:2, with every fifth picture a duplicate, became 39 scenes in 100 frames. None was re-paired, and 62 lost detail. A still shot in 3:2 that flickered by up to 12 levels became 28 scenes, and 51 of its 150 frames were rebuilt.
- **A video caption keeps its stripes over 24-in-25 too,** though the limit names only 2:2. One 100 pixels wide was striped in 54 of 60 frames, which were logged as 2:2.
- **An input that's overwritten in place during a run isn't noticed.** The changed bytes reach the output, and the exit code is 0.

### The script
```python
import math, random
W, H = 720, 576

def save(name, pictures, lengths, first=0, hiss=0):  # NAME.true has each frame's right picture
    fields = [p for i, p in enumerate(pictures) for _ in range(lengths[i % len(lengths)])]
    starts = range(0, len(fields) - 1, 2)
    tape = b''.join(fields[n + (y + first) % 2][y] for n in starts for y in range(H))
    if hiss: tape = bytes(v + random.randint(-hiss, hiss) for v in tape)
    open(name + '.gray', 'wb').write(tape)
    open(name + '.true', 'wb').write(b''.join(row for n in starts for row in fields[n]))

def pan(i):
    return [bytearray(120 + 20 * ((x + 2 * i) // 16 % 2) for x in range(W))] * H

def talk(i, pans):  # pans for some pictures, while a mouth 30 pixels wide opens and closes
    p = [bytearray(row) for row in pan(min(i, pans))]
    opening = 4 + 3 * math.sin(0.8 * i)
    for y in range(290, 311):
        for x in range(345, 376):
            if math.hypot((x - 360) / 15, (y - 300) / opening) < 1: p[y][x] -= 40
    return p

def credits(i):  # a row of the letter E, 14 lines high, that rises 3 lines in each picture
    p = [bytearray([16] * W) for y in range(H)]
    for y in range(14):
        stroke = 10 if y % 6 < 2 else 2
        for x in range(200, 500, 12): p[400 - 3 * i + y][x:x + stroke] = [235] * stroke
    return p

random.seed(1)
save('talk22', [talk(i, 10) for i in range(100)], [2])
save('talk32', [talk(i, 10) for i in range(100)], [3, 2])
save('talkvideo', [talk(i, 0) for i in range(200)], [1])
save('talk25', [talk(i, 8) for i in range(96)], [2] * 11 + [3], hiss=1)
save('credits', [credits(i) for i in range(60)], [1])
save('bottom', [pan(i) for i in range(48)], [2, 3, 3, 2], first=1)
```

## 2027-01-07, of commit 491e041
I found two bugs, both in finding the pattern. Each gives wrong frames, which the log calls re-paired, and exits with 0. I found none in the times, the streams or the handling of files.

### What I tried
- Synthetic film at 720x480 against its true pictures: 22 kinds of motion in each pattern, with and without grain and tape noise, and then slow tilts and cartoons in more detail.
- 1,500 random reels of film, video, cuts and edits, raw and in 4:2:0, with `--drop-repeats` and `--times`. All 245,019 times matched exact fractions, and the furthest was 0.995 of a frame from its input. The frames and the log were the same without `--times`.
- Odd rates and file names, closed and full streams, named pipes, appending, `nohup`, input cut short, two streams joined, and decomb piped into itself.
- A frame of 65535x65535 (28 s), and a million tiny frames in 340,000 scenes (2 s).

### Bugs
The script at the end makes the inputs. Run each as `decomb --size 720x480 NAME.gray out.gray`, and compare the output with `NAME.true`.

**1. A slow tilt over a detailed picture pairs fields of different pictures, in clean film whose pattern is established.** Each reel is one shot, with no edit or noise, and any repeats are exact. It pans for 16 pictures, and then tilts by less than a line a picture. The right output is the original frames, by SPEC.md and rule 1 of NOTES.md. The settled limits don't cover this, since no noise hides the repeats and no lines are doubled. At worst they let the 2:2 reel be rebuilt.

| Input | What decomb did |
|-|-|
| `tilt32`: 3:2, 3/4 of a line | From frame 23, it logs 24-in-25 and 3:2 by turns. 18 of the 75 frames mix two pictures, such as 29 to 32, with up to 78,000 pixels off by more than 12 levels. `--drop-repeats` writes 66 frames for the 60 pictures, and only 43 of the pictures are among them |
| `tilt22`: 2:2 in step, half a line | It logs frames 17 to 59 as `AB BC`, and each of those 43 mixes two pictures. The input had no combing, and should have come out as it went in |
| `slow32`: 3:2, half a line | Frame 22 mixes two pictures, and the 52 after it are "rebuilt, no pattern", though the repeats go on |

It depends on the speed and the contrast, and many tilts come out right. It also showed, for one to three frames at a time, in a more natural texture with light grain, as a tilt slowed to a stop.

**2. A cartoon on a slightly noisy tape is re-paired in the wrong phase, which stripes its small moving parts and loses pictures.** `cartoon` is 3:2 with no edit, and with tape noise of one level either way. A large block moves in every second picture, and one of 8x8 moves in each. Every frame should be its picture, or else be rebuilt, by rule 4 and "when a pattern is in doubt". NOTES.md only allows a wrong pairing under noise "if that makes no stripes".

decomb logs `AA AB BC CC DD`, where the film is `AA BB BC CD DD`. In 30 of the 75 frames (1, 3, 6, 8 and so on), the small block's sides have stripes 40 levels deep. With `--drop-repeats`, 15 of the 60 pictures (2, 6, 10 and so on) never come out whole. Without the noise, every frame is right.

### For the owner to decide
README.md or NOTES.md names each of these. I saw each happen, and it could hurt a user.
- **A failed run can look whole further down a pipe.** With one stray newline after 5,000 tiny frames, `decomb - - | decomb - out` saved 3,840 of them, and only the first command failed.
- **`cat tape | decomb - tape` replaces the only copy of the tape,** and exits with 0.
- **Exit code 3 doesn't mean that the old output is still there.** If the times or the log fail at the end, the output has already been replaced. If it's the times, the new output has no list to go with it.
- **A named pipe for the times needs a reader from the start.** No frame is written until there is one, so a script that encodes first and then starts the muxer would wait forever.
- **Video over or after 2:2 film keeps its stripes.** A bright mark 24 pixels wide, over a pan, was striped in all 30 frames. One 4 pixels wide, after the film had stopped moving, was striped for all 100 frames to the end.
- **A cut that only shows in color** left a frame whose color lines were 60 and 200 by turns.
- **A still line one pixel high, over moving video,** is lost if it's in the second field.

Not named there: if the log goes to standard error and that's a full disk, it's lost and the exit code is 0. With `--log` it's 3.

### The script
```python
import random
W, H = 720, 480

def save(name, pictures, lengths, hiss=0):  # NAME.true has each frame's right picture
    fields = [p for i, p in enumerate(pictures) for _ in range(lengths[i % 2])]
    tape = b''.join(fields[n + y % 2][y] for n in range(0, len(fields), 2) for y in range(H))
    if hiss: tape = bytes(v + random.randint(-hiss, hiss) for v in tape)
    open(name + '.gray', 'wb').write(tape)
    open(name + '.true', 'wb').write(b''.join(row for p in fields[::2] for row in p))

random.seed(1)
T = [[random.randint(78, 178) for x in range(W + 32)] for y in range(H)]

def tilt(i, speed):  # pans for 16 pictures, then tilts by `speed` lines a picture
    def row(y):
        k, f = divmod((y + speed * max(i - 16, 0)) / 2, 1)
        line = bytes(round(a * (1 - f) + b * f) for a, b in zip(T[int(k)], T[int(k) + 1]))
        return line[2 * min(i, 16):][:W]
    return [row(y) for y in range(H)]

def cartoon(i):  # a large block moves in every second picture, and a small one in each
    p = [bytearray([100] * W) for y in range(H)]
    for y in range(300, 360): p[y][50 + i // 2 * 10:110 + i // 2 * 10] = [200] * 60
    for y in range(100, 108): p[y][50 + i:58 + i] = [140] * 8
    return p

save('tilt32', [tilt(i, 0.75) for i in range(60)], (3, 2))
save('tilt22', [tilt(i, 0.5) for i in range(60)], (2, 2))
save('slow32', [tilt(i, 0.5) for i in range(60)], (3, 2))
save('cartoon', [cartoon(i) for i in range(60)], (2, 3), hiss=1)
```
