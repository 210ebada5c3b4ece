# A pot or a bowl by itself is nobody.
$ pepper-pot 7

> lay the table
The butler finds something to stand for everything else.

> The Colonel goes to the study.
  1. You slide the salt over to the butter dish. Colonel Blunt blunders into
     the study.
[Step 2 comes next, in the dark before the first flash.]

> Pot takes the key.
The butler bends to your ear. "I didn't quite follow 'pot takes the key'. You
may say 'help'."

> Bowl takes the key.
The butler bends to your ear. "I didn't quite follow 'bowl takes the key'. You
may say 'help'."

> The pot then goes to the kitchen.
The butler bends to your ear. "I didn't quite follow 'the pot'. You may say
'help'."

> The pot and the vinegar go to the study.
The butler bends to your ear. "I didn't quite follow 'the pot'. You may say
'help'."

> The mustard pot goes to the library.
  2. You slide the mustard over to the gravy boat. Miss Vane slinks into the
     library.
[Step 3 comes next, in the dark before the first flash.]

> The sugar bowl is the Vicar.
The sugar lump is the Vicar. The vinegar goes back to being itself.

> The sugar bowl goes to the gallery.
  3. You slide the sugar lump over to the cheese board. The Vicar tiptoes into
     the gallery.
[Step 4 comes next, in the dark before the first flash.]

> story
YOUR STORY SO FAR
  1. Colonel Blunt blunders into the study.
  2. Miss Vane slinks into the library.
  3. The Vicar tiptoes into the gallery.
