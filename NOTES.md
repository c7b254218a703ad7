# Notes

## Open questions
SPEC.md leaves these open. Each has the answer that the program gives today.
- **When is "at its cue"?** A line takes the steps that the file allots it, and its cue is the last
  of them. Someone with no move on a line has the same mark as on the line before.
- **May she practise a scene with a move that's too long?** Yes, once it has been reported. Practice
  gives that line as many steps as its longest move needs.
- **Is she blamed when the director's own positions make her collide or hide a speaker?** Yes, since
  it would happen on the night too. She's told before practice, and may set that passage aside.
- **Should troublesome passages be remembered from one sitting to the next?** They aren't. Nothing is
  saved.

## Rules that must always hold
1. A mark counts as met only if I'm on it at its cue, and if I am, it counts.
2. I'm blamed for hiding a speaker only when I block the line to them from a listed seat.
3. Every move that's too long for its steps is reported before I start to practise, and no other is
   called too long.
4. Every collision of mine is noted, and I never walk through the set or off the stage.
5. The others are on their marks at every cue, whatever I do.
6. A passage that went wrong comes around again, until I walk it cleanly or set it aside myself.
