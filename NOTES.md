# Notes

## Rules that must always hold
1. A mark counts as met only if I'm on it at its cue, and if I am, it counts.
2. I'm blamed for hiding a speaker exactly when I block a line to them from a listed seat that no
   wall blocks already, slanting walls included.
3. Every move that's too long for its steps is reported before I start to practise, and no other is
   called too long.
4. Every collision of mine is noted, and I never walk through the set or off the stage.
5. The others are on their marks at every cue, whatever I do.
6. A passage that went wrong comes around again, until I walk it cleanly off book, set it aside or
   untick it myself.
7. The way that I'm shown never takes me into someone when there's a way to my mark that doesn't,
   late or not.
8. No step is taken while the window is too small.
9. A passage is called learned only if my latest counted walk of it, in this part and with my
   present moves, was clean and wholly off book, in whatever order my sittings save.
10. Reopening an unchanged scene gives just the standings that I left, however the sitting ended,
    unless I was told that saving failed.
11. Practising one passage never changes what's saved for another passage, part or scene.
12. I never skip a step of a line on which I have a move.
13. Off book, neither n nor its name tells me when my next move comes.
14. A file is never opened with its title replaced, or with a speaker lost in an unclosed
    parenthesis.

## Other rules
These are the rules that neither SPEC.md nor README.md gives.

### The scene file
- A mistake in the file, or a mark that the set walls off, is named with its line, and the program
  exits with 1 before it takes over the screen.
- A place's name wins over a square that's spelled the same.
- Cues before the first `passage` form one called "Opening".
- A `title` line with nothing after it counts as no title. A file's name includes its extension, and
  an untitled file is the same scene as one whose title is that name.

### Routes
- Someone with a move takes the quickest way that collides with nobody and keeps the speaker in
  view, waiting or going around if there are steps to spare. Failing that they avoid collisions, and
  failing that they go straight to their mark, which is reported as a collision, not a long move.
- The way that she's shown may include waiting. The others count as staying on their marks after the
  cue, and a way collides if someone runs into her once she's on her mark. If every way collides,
  she's shown the plain shortest.

### A walk
- A passage starts with the others where the director has them. Within a passage she carries on from
  wherever she really is.
- She's told "Stay at" only when the line gives her no move and she's on her mark, and otherwise
  "Go to". A `move` to where the director already has her counts as no move.
- She's blamed for a clash even if the director's own positions cause it, or if only two people
  together could avoid it.
- People collide behind the set too, and don't stop each other: both carry on. A bump costs her the
  step.
- A sightline isn't blocked by her square, or by a single wall square, if it only touches a corner.
  She's blamed even if another actor is on the same sightline. Her notes, the report, the × squares
  and everyone's routes all go by the same sightlines.
- Whether h lasts for one walk or changes her usual help is settled as the walk starts, so a note on
  the way doesn't alter it. The same goes for ", again", which follows the title of a passage that
  needs more practice.

### The screen
- The first passage is selected each time that the list opens.
- The keys of a walk or the list take a second row only while a walk's keys, with h named "less
  help", wouldn't fit in one, as at 80 columns when n is among them.
- A figure is drawn as the start of its name's last word, or as an initial and a number, as G2 is
  for Guard 2. If that could be taken for another figure, it's their number in the cast.
- The legend lists the cast in order. If that doesn't fit, it lists her, then the speaker, even off
  book, then the figures drawn as a bare number, then the rest, each group in cast order. It has as
  many as fit, and then a row such as "and 3 more".
- During a walk she's told of her last step in one row, which may be cut short. The notes after the
  walk list each fault by itself, in full.
- A set that's too big for the screen is shown around her. Seats are drawn only in the room that the
  set leaves, and count whether they're drawn or not.
- A window that's too small shows only a request for a larger one, and that q quits. Other keys do
  nothing, apart from Ctrl-C, Ctrl-L and Ctrl-Z, and a hold waits. When it's large enough again
  she's just where she was, in a long speech or a list too.
- No summary is printed if she quits before picking a part, or if every passage is "not walked yet".
  "Progress isn't being saved" is printed after any summary, on standard output, and doesn't change
  the exit code.

### The record
- A passage that's set aside keeps its count of walks, unless the director had changed it.
- Marks are compared as squares and speakers by name, so renaming a place changes no standing, and
  renaming a speaker does.
- `.walk-your-part` is made as a scene opens, so she's told at once if it can't be, or if it isn't a
  folder, and may practise unsaved. A home folder that doesn't exist isn't created.
- A record that's damaged during a sitting is left untouched, and saving fails. One that's deleted
  or replaced then gets that sitting's walks back, as late ones.
- A save that failed is tried again at the next change, when the list opens and on quitting, with
  all that the sitting has done. While it can't write the record, it still takes in other sittings'
  work if it can read it.
- A sitting has seen a walk if it had taken it in before making its own. An unseen walk lowers a
  late one even if another draft's moves have since replaced it in the record. Several late walks of
  a passage are compared by the standing that they end with.
- An x by itself sets a passage aside however late it's saved, unless it's learned. An x after a
  late walk is that walk's standing.
