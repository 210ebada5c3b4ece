# The butler never suggests a fetched item, though one can play the liar.
$ pepper-pot --liar 0

> fetch the wine glass
The butler fetches the wine glass.

> the salt is the study
The salt is the study.

> clue 10 is a lie
The butler bends to your ear. "Nothing on the table stands for Colonel Blunt.
Perhaps 'the napkin ring is Colonel Blunt'?"

> the wine glass is the Colonel
The wine glass is Colonel Blunt.

> clue 10 is a lie
  1. You rap the wine glass with your knife. Clue 10 is Colonel Blunt's lie.
[Step 2 comes next, in the dark before the first flash.]

> the salt is the Colonel
The salt is Colonel Blunt, and is no longer the study. The wine glass goes back
to being itself.

> the wine glass stays
The butler bends to your ear. "The wine glass doesn't stand for anything yet."
