# A call against the Vicar clashes with the Colonel's theft, and with the Vicar's own words.
$ pepper-pot --liar 0

> lay the table
The butler finds something to stand for everything else.

> Clue 7 is a lie. He goes to the gallery.
  1. You rap the vinegar with your knife. Clue 7 is the Vicar's lie.
  2. You slide the vinegar over to the cheese board. The Vicar tiptoes into the
     gallery.
[Step 3 comes next, in the dark before the first flash.]

> The Colonel goes to the study and takes the key.
  3. You slide the salt over to the butter dish. Colonel Blunt blunders into
     the study.
     You balance the teaspoon on the salt, but...
Colonel Blunt turns the colour of the port. "Now look here! You can't have one
of us lie and another steal."
  Clue 14. Just one of the guests' statements is a lie, and the thief told it.
You take that step back. Say what's missing, or go 'back', or 'retell' a step.
[Step 4 comes next, in the dark before the first flash.]

> Flash.
     You strike a match, but...
The Duchess draws herself up. "How very inventive. You have the key lying in
the study."
  Clue 6. The Duchess: "At the first flash I was in the conservatory, and could
          see that the key wasn't lying in the study."
The Vicar coughs gently. "Oh dear, no. You have it all just as I said."
  Clue 7. The Vicar: "At the first flash I was alone in the gallery."
You take that step back. Say what's missing, or go 'back', or 'retell' a step.
[Step 4 comes next, in the dark before the first flash.]

> Clue 10 is a lie.
     You rap the salt with your knife, but...
Colonel Blunt turns the colour of the port. "Now look here! You've already
called clue 7 a lie."
  Clue 14. Just one of the guests' statements is a lie, and the thief told it.
You take that step back. Say what's missing, or go 'back', or 'retell' a step.
[Step 4 comes next, in the dark before the first flash.]

> Clue 7 is a lie. The Duchess goes to the library.
The butler bends to your ear. "You've said so already."

> check
The butler bends to your ear. "I fear that no ending would suit the story so
far. I should go 'back to 1'."

> story
YOUR STORY SO FAR
  1. Clue 7 is the Vicar's lie.
  2. The Vicar tiptoes into the gallery.
  3. Colonel Blunt blunders into the study.
