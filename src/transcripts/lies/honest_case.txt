# Nobody lies in case 7.
$ pepper-pot 7

> lay the table
The butler finds something to stand for everything else.

> The Vicar goes to the gallery. Clue 10 is a lie. Flash.
  1. You slide the vinegar over to the cheese board. The Vicar tiptoes into the
     gallery.
The butler bends to your ear. "Nobody here lies."
[Step 2 comes next, in the dark before the first flash.]

> story
YOUR STORY SO FAR
  1. The Vicar tiptoes into the gallery.
