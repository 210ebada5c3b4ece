# The butler stops calls that can't be made.
$ pepper-pot --liar 0

> Clue 10 is a lie.
The butler bends to your ear. "Nothing on the table stands for Colonel Blunt.
Perhaps 'the salt is Colonel Blunt'?"

> lay the table
The butler finds something to stand for everything else.

> Clue 4 is a lie.
The butler bends to your ear. "Only a guest's statement can be a lie."

> Clue 14 is a lie.
The butler bends to your ear. "Only a guest's statement can be a lie."

> The Vicar goes to the gallery. Clue 15 is a lie. The Duchess goes to the library.
  1. You slide the vinegar over to the cheese board. The Vicar tiptoes into the
     gallery.
The butler bends to your ear. "Only a guest's statement can be a lie."
[Step 2 comes next, in the dark before the first flash.]

> Clue 10 is not a lie.
The butler bends to your ear. "I didn't quite follow 'clue 10 is not a lie'.
You may say 'help'."

> Clue 10 is a lie?
The butler bends to your ear. "I didn't quite follow 'clue 10 is a lie?'. You
may say 'help'."

> story
YOUR STORY SO FAR
  1. The Vicar tiptoes into the gallery.
