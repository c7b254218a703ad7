# Reviews

## 2027-01-07, at 20585b7
I found two bugs, both small and rare. I read all of the program, and ran the built one in a
terminal.

### Bugs
**1. A passage is called learned though her latest walk of it had a note.** It takes a failed save
and two sittings. The scene is:

    title O
    |...
    role Ann at A1
    cue 1 (x)

1. In one terminal, press Enter, h, h and Enter, which starts the passage off book.
2. Make saving fail. I moved `~/.walk-your-part` away, and put an empty file in its place.
3. Press space. It's a clean walk, with "Progress isn't being saved". Leave this sitting open.
4. Put the folder back. In a second terminal, open the scene and press Enter, Enter, Up and q. It
   prints "Opening: needs more practice, after 1 walk".
5. Quit the first sitting, and open the scene again.

It should be "needs more practice, after 2 walks". Rule 9 in NOTES.md, which the owner gave as a
"must hold", says that a passage is learned only if the latest counted walk was clean and off book.
The program says "learned in 2 walks", both on quitting and on reopening, so the passage doesn't
come around. README.md's "the one that's saved last gives the standing" describes this, but rule 9
makes no such exception.

**2. Case matters in names with a Turkish ı.** NOTES.md says "Names are matched whatever their
case", and scripts often give speakers in capitals.

- With `role Işık at A1` and `cue 2 IŞIK: Merhaba`, the scene should open. It's refused, with
  `there's no role called "IŞIK"`.
- Learn a passage under `title Kırmızı`, and then open the same scene as `title KIRMIZI`. The
  standing should carry over, as it does from Tea to TEA. It doesn't, and nothing says why.

Strauß and STRAUSS, Οδυσσεύς and ΟΔΥΣΣΕΎΣ, and Zoë and ZOË all match.

### For the owner to decide
- **n can spoil a clean walk,** though its ticket says that it doesn't. This is the open question in
  NOTES.md. Take three rows of `.....`, `seat the aisle at C6`, Ann at C3, Bob at A1, and
  `cue 4 Bob: Hello` with `move Bob to E1`. Ann is told "Stay at C3" and offered n, which gives her
  "Hid Bob from the aisle" and sends the passage around again. The report does warn of that
  sightline. And in the ticket's scene, one stray step to the right and then n gives two missed
  marks.
- **Setting a changed passage aside forgets that it was learned.** Learn a passage, change `cue 1`
  to `cue 2`, press x in it, and put `cue 1` back. It's "changed by the director", and not
  "learned". That fits README.md, but she may not think of x as earning a new standing.
- **A crowd that's always moving is slow to open,** with nothing on the screen meanwhile. On a 40 by
  20 set, 200 cues that each move all 30 roles took 25 s. On 80 by 40, 50 cues that each move all 40
  took 100 s. With two or three moves a cue, 500 to 1,000 cues and 200 seats took 2 to 4 s.
- **Long names can look alike when she picks her part.** "Gentleman of the Chorus 1" and "… 2" are
  both listed as "Gentleman of the Chor…". Only the figure that's drawn as YOU tells them apart.

### What else I tried, and found right
- **Skipping:** each part of the sample scene with n wherever it's offered, n twice, and a million
  steps that each earn a note (0.6 s).
- **Files:** a byte-order mark, CRLF, control characters, Japanese names, and a scene reached by a
  link or a pipe. UTF-16, and one scene pasted twice, are refused with a clear message.
- **The record:** empty, cut short, doubled, deleted during a sitting, and replaced by an older
  copy. A closed terminal loses nothing. A linked folder works, and a record that's itself a link to
  outside the folder is refused by name. HOME empty, relative or missing gives the warning.
- **Six sittings at once,** with 40 walks each, counted 240 walks.
- **The screen:** 50 by 20 with long names, and a hold across a note, Ctrl-Z and a small window.
