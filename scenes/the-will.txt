# A short scene to try, and to copy for your own. README.md explains each kind of line.
title The Reading of the Will

# The set from above, with the audience at the bottom. The hall is behind the door.
#ABCDEFGHIJKLMN
|#....#########|
|###.##########|
|#........DESK#|
|#............#|
|#.SOFA........|
|..............|
|..........T...|
|..............|

seat the left aisle at C11
seat the right aisle at L11

place the hall at B1
place the door at D3
place the desk at K4
place the sofa at E6
place the window at N5
place the tea table at L7

role Nora at the hall
role Edgar at F7
role Mrs Pym at the desk

passage Nora is late
cue 4 Mrs Pym: We said four o'clock, and it has gone half past.
  move Nora to the door
cue 5 Nora: The train stopped for a cow. I did not stop for anything.
  move Edgar to the sofa
cue 6 Edgar: Come in, then, and let us all be disappointed together.
  move Nora to G5

passage The will
cue 3 (Mrs Pym breaks the seal.)
  move Mrs Pym to I5
cue 7 Mrs Pym: To my nephew Edgar, who admired the house so often, I leave a picture of it.
  move Nora to L4
cue 6 Edgar: A picture! I have been pleasant to that man for eleven years!
  move Edgar to I8
cue 2 Nora: Nine. You had two years off.

passage The teapot
cue 3 Mrs Pym: And to Nora, the teapot, with whatever she may find inside it.
  move Nora to L6
cue 4 Edgar: Don't touch that lid. I have always been fond of that teapot.
  move Nora to the tea table
  move Edgar to J6
cue 5 Nora: It's the front door key. Do wipe your feet on the way out, Edgar.
  move Nora to the window
