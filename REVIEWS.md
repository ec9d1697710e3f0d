# Reviews

## 2027-01-07, of commit 491e041
I found two bugs, both in finding the pattern. Each gives wrong frames, which the log calls re-paired, and exits with 0. I found none in the times, the streams or the handling of files.

### What I tried
- Synthetic film at 720x480 against its true pictures: 22 kinds of motion in each pattern, with and without grain and tape noise, and then slow tilts and cartoons in more detail.
- 1,500 random reels of film, video, cuts and edits, raw and in 4:2:0, with `--drop-repeats` and `--times`. All 245,019 times matched exact fractions, and the furthest was 0.995 of a frame from its input. The frames and the log were the same without `--times`.
- Odd rates and file names, closed and full streams, named pipes, appending, `nohup`, input cut short, two streams joined, and decomb piped into itself.
- A frame of 65535x65535 (28 s), and a million tiny frames in 340,000 scenes (2 s).

### Bugs
The script at the end makes the inputs. Run each as `decomb --size 720x480 NAME.gray out.gray`, and compare the output with `NAME.true`.

**1. A slow tilt over a detailed picture pairs fields of different pictures, in clean film whose pattern is established.** Each reel is one shot, with no edit or noise, and any repeats are exact. It pans for 16 pictures, and then tilts by less than a line a picture. The right output is the original frames, by SPEC.md and rule 1 of NOTES.md. The settled limits don't cover this, since no noise hides the repeats and no lines are doubled. At worst they let the 2:2 reel be rebuilt.

| Input | What decomb did |
|-|-|
| `tilt32`: 3:2, 3/4 of a line | From frame 23, it logs 24-in-25 and 3:2 by turns. 18 of the 75 frames mix two pictures, such as 29 to 32, with up to 78,000 pixels off by more than 12 levels. `--drop-repeats` writes 66 frames for the 60 pictures, and only 43 of the pictures are among them |
| `tilt22`: 2:2 in step, half a line | It logs frames 17 to 59 as `AB BC`, and each of those 43 mixes two pictures. The input had no combing, and should have come out as it went in |
| `slow32`: 3:2, half a line | Frame 22 mixes two pictures, and the 52 after it are "rebuilt, no pattern", though the repeats go on |

It depends on the speed and the contrast, and many tilts come out right. It also showed, for one to three frames at a time, in a more natural texture with light grain, as a tilt slowed to a stop.

**2. A cartoon on a slightly noisy tape is re-paired in the wrong phase, which stripes its small moving parts and loses pictures.** `cartoon` is 3:2 with no edit, and with tape noise of one level either way. A large block moves in every second picture, and one of 8x8 moves in each. Every frame should be its picture, or else be rebuilt, by rule 4 and "when a pattern is in doubt". NOTES.md only allows a wrong pairing under noise "if that makes no stripes".

decomb logs `AA AB BC CC DD`, where the film is `AA BB BC CD DD`. In 30 of the 75 frames (1, 3, 6, 8 and so on), the small block's sides have stripes 40 levels deep. With `--drop-repeats`, 15 of the 60 pictures (2, 6, 10 and so on) never come out whole. Without the noise, every frame is right.

### For the owner to decide
README.md or NOTES.md names each of these. I saw each happen, and it could hurt a user.
- **A failed run can look whole further down a pipe.** With one stray newline after 5,000 tiny frames, `decomb - - | decomb - out` saved 3,840 of them, and only the first command failed.
- **`cat tape | decomb - tape` replaces the only copy of the tape,** and exits with 0.
- **Exit code 3 doesn't mean that the old output is still there.** If the times or the log fail at the end, the output has already been replaced. If it's the times, the new output has no list to go with it.
- **A named pipe for the times needs a reader from the start.** No frame is written until there is one, so a script that encodes first and then starts the muxer would wait forever.
- **Video over or after 2:2 film keeps its stripes.** A bright mark 24 pixels wide, over a pan, was striped in all 30 frames. One 4 pixels wide, after the film had stopped moving, was striped for all 100 frames to the end.
- **A cut that only shows in color** left a frame whose color lines were 60 and 200 by turns.
- **A still line one pixel high, over moving video,** is lost if it's in the second field.

Not named there: if the log goes to standard error and that's a full disk, it's lost and the exit code is 0. With `--log` it's 3.

### The script
```python
import random
W, H = 720, 480

def save(name, pictures, lengths, hiss=0):  # NAME.true has each frame's right picture
    fields = [p for i, p in enumerate(pictures) for _ in range(lengths[i % 2])]
    tape = b''.join(fields[n + y % 2][y] for n in range(0, len(fields), 2) for y in range(H))
    if hiss: tape = bytes(v + random.randint(-hiss, hiss) for v in tape)
    open(name + '.gray', 'wb').write(tape)
    open(name + '.true', 'wb').write(b''.join(row for p in fields[::2] for row in p))

random.seed(1)
T = [[random.randint(78, 178) for x in range(W + 32)] for y in range(H)]

def tilt(i, speed):  # pans for 16 pictures, then tilts by `speed` lines a picture
    def row(y):
        k, f = divmod((y + speed * max(i - 16, 0)) / 2, 1)
        line = bytes(round(a * (1 - f) + b * f) for a, b in zip(T[int(k)], T[int(k) + 1]))
        return line[2 * min(i, 16):][:W]
    return [row(y) for y in range(H)]

def cartoon(i):  # a large block moves in every second picture, and a small one in each
    p = [bytearray([100] * W) for y in range(H)]
    for y in range(300, 360): p[y][50 + i // 2 * 10:110 + i // 2 * 10] = [200] * 60
    for y in range(100, 108): p[y][50 + i:58 + i] = [140] * 8
    return p

save('tilt32', [tilt(i, 0.75) for i in range(60)], (3, 2))
save('tilt22', [tilt(i, 0.5) for i in range(60)], (2, 2))
save('slow32', [tilt(i, 0.5) for i in range(60)], (3, 2))
save('cartoon', [cartoon(i) for i in range(60)], (2, 3), hiss=1)
```
