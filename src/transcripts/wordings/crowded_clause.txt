# A deed that shares its clause with a flash, or with opening a door, is asked about.
$ pepper-pot 7

> lay the table
The butler finds something to stand for everything else.

> The Vicar goes to the gallery. The Colonel goes to the study, takes the key and at the first flash drops it.
The butler bends to your ear. "I didn't quite follow 'at the first flash drops
it'. You may say 'help'."

> The Vicar goes to the gallery. The Colonel goes to the study, takes the key and when the lightning flashes drops it.
The butler bends to your ear. "I didn't quite follow 'when the lightning
flashes drops it'. You may say 'help'."

> The Colonel opens the door but goes back into the study.
The butler bends to your ear. "I didn't quite follow 'the colonel opens the
door but goes back into the study'. You may say 'help'."

> The Vicar goes to the gallery. The Colonel goes to the study, takes the key and at the first flash, drops it.
  1. You slide the vinegar over to the cheese board. The Vicar tiptoes into the
     gallery.
  2. You slide the salt over to the butter dish. Colonel Blunt blunders into
     the study.
  3. You balance the teaspoon on the salt. Colonel Blunt takes the key.
  4. You strike a match. Lightning! The first flash.
  5. You tip the teaspoon off the salt. Colonel Blunt leaves the key.
[Step 6 comes next, in the dark before the second flash.]

> story
YOUR STORY SO FAR
  1. The Vicar tiptoes into the gallery.
  2. Colonel Blunt blunders into the study.
  3. Colonel Blunt takes the key.
  4. Lightning! The first flash.
  5. Colonel Blunt leaves the key.
