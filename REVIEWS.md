# Reviews

## 2027-01-07, at 20585b7
I found two bugs, both small and rare. I read all of the program, and ran the built one in a
terminal.

### Bugs
**1. A passage is called learned though her latest walk of it had a note.** It takes a failed save
and two sittings. The scene is:

    title O
    |...
    role Ann at A1
    cue 1 (x)

1. In one terminal, press Enter, h, h and Enter, which starts the passage off book.
2. Make saving fail. I moved `~/.walk-your-part` away, and put an empty file in its place.
3. Press space. It's a clean walk, with "Progress isn't being saved". Leave this sitting open.
4. Put the folder back. In a second terminal, open the scene and press Enter, Enter, Up and q. It
   prints "Opening: needs more practice, after 1 walk".
5. Quit the first sitting, and open the scene again.

It should be "needs more practice, after 2 walks". Rule 9 in NOTES.md, which the owner gave as a
"must hold", says that a passage is learned only if the latest counted walk was clean and off book.
The program says "learned in 2 walks", both on quitting and on reopening, so the passage doesn't
come around. README.md's "the one that's saved last gives the standing" describes this, but rule 9
makes no such exception.

**2. Case matters in names with a Turkish ı.** NOTES.md says "Names are matched whatever their
case", and scripts often give speakers in capitals.

- With `role Işık at A1` and `cue 2 IŞIK: Merhaba`, the scene should open. It's refused, with
  `there's no role called "IŞIK"`.
- Learn a passage under `title Kırmızı`, and then open the same scene as `title KIRMIZI`. The
  standing should carry over, as it does from Tea to TEA. It doesn't, and nothing says why.

Strauß and STRAUSS, Οδυσσεύς and ΟΔΥΣΣΕΎΣ, and Zoë and ZOË all match.

### For the owner to decide
- **n can spoil a clean walk,** though its ticket says that it doesn't. This is the open question in
  NOTES.md. Take three rows of `.....`, `seat the aisle at C6`, Ann at C3, Bob at A1, and
  `cue 4 Bob: Hello` with `move Bob to E1`. Ann is told "Stay at C3" and offered n, which gives her
  "Hid Bob from the aisle" and sends the passage around again. The report does warn of that
  sightline. And in the ticket's scene, one stray step to the right and then n gives two missed
  marks.
- **Setting a changed passage aside forgets that it was learned.** Learn a passage, change `cue 1`
  to `cue 2`, press x in it, and put `cue 1` back. It's "changed by the director", and not
  "learned". That fits README.md, but she may not think of x as earning a new standing.
- **A crowd that's always moving is slow to open,** with nothing on the screen meanwhile. On a 40 by
  20 set, 200 cues that each move all 30 roles took 25 s. On 80 by 40, 50 cues that each move all 40
  took 100 s. With two or three moves a cue, 500 to 1,000 cues and 200 seats took 2 to 4 s.
- **Long names can look alike when she picks her part.** "Gentleman of the Chorus 1" and "… 2" are
  both listed as "Gentleman of the Chor…". Only the figure that's drawn as YOU tells them apart.

### What else I tried, and found right
- **Skipping:** each part of the sample scene with n wherever it's offered, n twice, and a million
  steps that each earn a note (0.6 s).
- **Files:** a byte-order mark, CRLF, control characters, Japanese names, and a scene reached by a
  link or a pipe. UTF-16, and one scene pasted twice, are refused with a clear message.
- **The record:** empty, cut short, doubled, deleted during a sitting, and replaced by an older
  copy. A closed terminal loses nothing. A linked folder works, and a record that's itself a link to
  outside the folder is refused by name. HOME empty, relative or missing gives the warning.
- **Six sittings at once,** with 40 walks each, counted 240 walks.
- **The screen:** 50 by 20 with long names, and a hold across a note, Ctrl-Z and a small window.

## 2027-01-07, second review, at 56639d1
I found three more bugs: one of speed, and two small ones with `title`. I read all of the program,
and ran the built one in a terminal, on what the first review hadn't tried. The code hasn't changed
since then, so that review's two bugs are still open.

### Bugs
**1. With full help, each key can take seconds when someone blocks her way.** It takes a large set
and many listed seats. This Python prints a 40 by 20 set with three roles, a house of 200 seats, and
Bob standing in the only door:

    def column(c): return "A" * (c // 26) + chr(65 + c % 26)
    print("|" + "." * 40, "|" + "#" * 20 + "." + "#" * 19, *["|#" + "." * 38 + "#"] * 18, sep="\n")
    for i in range(200): print(f"seat {i} at {column(i % 40)}{22 + i // 40}")
    print("role Ann at C20\nrole Bob at U2\nrole Cy at B3")
    print("cue 100 Bob: None shall pass.\nmove Ann to U1\nmove Cy to AM20")

Press Enter past the report, play Ann and start the passage. Press space, and then Enter to hold.
She's allowed to practise a clash that has been reported, so a key should answer at once, and the
hold should take 20 s, as it does in the last two rows.

| | To start the walk | One step | A hold of 99 steps |
|-|-|-|-|
| As above | 13.5 s | 6.7 s | 121 s |
| With only the first 20 seats | 2.0 s | 1.0 s | 30 s |
| With "just your mark" | at once | at once | 20 s |
| With Bob at T1, out of the door | at once | at once | 20 s |

The screen stands still meanwhile, and q waits too. On 80 by 40, with 40 roles and 200 seats, a step
took 23 to 52 s. On 20 by 12, with 10 roles and 5 seats, there's no delay to notice.

**2. A second `title` line renames the scene without a word, and her standings seem to be gone.**

    title Act 1
    |...
    role Ann at A1
    passage One
    cue 1 (x)

Press Enter, h, h, Enter, space and q, which prints "One: learned in 1 walk". Then add these lines
at the end, and open it again:

    title Act 2
    passage Two
    cue 1 (y)

It should be refused at line 6, or else One should still be learned. README.md has the title come
first, and NOTES.md says that a mistake in the file is named with its line, as a second role or seat
of one name is. The program opens it as "Act 2", with "One: not walked yet". The old standing
returns if the line is taken out. The same happens when a speech runs on to a second line that
begins with that word, as in `title and he knows it.`

**3. An empty `title` line gives a blank heading.** Open the scene above with just `title` as its
first line. NOTES.md says that this "counts as no title", so the heading should be "Untitled scene",
as it is with no such line. It's blank.

### For the owner to decide
- **Two scenes with one name overwrite each other's standings.** Learn `act1/scene1.txt`, with no
  `title` and no `passage` line. Then walk `act2/scene1.txt`, which has the same role and other
  cues. The first is now "changed by the director", and its "learned" is lost for good. So it is
  with two scenes that both have `title Hamlet`. README.md does say that a scene is known by its
  title or its file's name, but rule 11 promises that practising never changes another scene.
- **An unclosed parenthesis loses the speaker.** `cue 1 (aside Bob: Hello` is taken for a stage
  direction, so she gets "A clean walk" while standing between Bob and a listed seat. With the
  parenthesis closed, the line is refused, with advice to put the speaker first.

### What else I tried, and found right
- **Input:** clicks and the wheel on a long speech, a click on the cast, a paste, Tab, and arrows
  with Shift or Ctrl. Enter pressed while a slow scene opens doesn't dismiss the report.
- **Starting:** output redirected or piped, input from /dev/null, a folder for a scene, `TERM=dumb`
  and the C locale.
- **The record's name:** titles such as `../../x`, `/`, 60 emoji and 5,000 letters, file names that
  aren't UTF-8, and a home folder that's a link or has `..`, a space or braces in it.
- **A write that's refused,** by a file size limit of 0, gives the warning and keeps the old record.
- **Limits:** a cue of 2^56 steps, and a seat on row 2^56 - 1. A longer cue is refused.
