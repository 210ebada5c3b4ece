# The butler's questions, and the guests' objections to what can't be done.
$ pepper-pot 7

> set the table
The butler finds something to stand for everything else.

> He goes to the study.
The butler bends to your ear. "Who does, if I may ask?"

> The gravy boat goes to the study.
The butler bends to your ear. "The gravy boat is the library at present, which
is hardly a guest."

> The salt goes to the Vicar.
The butler bends to your ear. "The Vicar is hardly a room."

> The salt takes the hall.
The butler bends to your ear. "The hall is hardly a thing to carry about."

> The Duchess goes to the library and takes the ruby.
  1. You slide the pepper pot over to the gravy boat. The Duchess glides into
     the library.
     You balance the olive on the pepper pot, but...
The Duchess lays down her fork. "Certainly not. I can't open a locked cabinet.
You have the key lying in the study."
(That's physically impossible.)
You take that step back. Say what's missing, or go 'back', or 'retell' a step.
[Step 2 comes next, in the dark before the first flash.]

> She drops the key.
     You tip the teaspoon off the pepper pot, but...
The Duchess lays down her fork. "Certainly not. I can't leave what I haven't
got. You have the key lying in the study."
(That's physically impossible.)
You take that step back. Say what's missing, or go 'back', or 'retell' a step.
[Step 2 comes next, in the dark before the first flash.]

> She goes to the kitchen.
     You slide the pepper pot over to the bread basket, but...
The Duchess lays down her fork. "Certainly not. You've already had me grope as
far as the library. Nobody could manage two doors in one spell of darkness."
(That's physically impossible.)
You take that step back. Say what's missing, or go 'back', or 'retell' a step.
[Step 2 comes next, in the dark before the first flash.]

> The Colonel goes to the study, takes the key and drops it.
  2. You slide the salt over to the butter dish. Colonel Blunt blunders into
     the study.
  3. You balance the teaspoon on the salt. Colonel Blunt takes the key.
  4. You tip the teaspoon off the salt. Colonel Blunt leaves the key.
[Step 5 comes next, in the dark before the first flash.]

> The Vicar goes to the study and takes the key.
  5. You slide the vinegar over to the butter dish. The Vicar tiptoes into the
     study.
     You balance the teaspoon on the vinegar, but...
The Vicar lifts a timid finger. "Forgive me. You've already had someone else's
hands on the key."
  Clue 3. The marks of just one pair of gloves show that the thief alone
          touched the key and the jewel.
You take that step back. Say what's missing, or go 'back', or 'retell' a step.
[Step 6 comes next, in the dark before the first flash.]

> retell 5 the Vicar goes to the gallery
"Let me put that another way," you say.
  5. You slide the vinegar over to the cheese board. The Vicar tiptoes into the
     gallery.

> The Colonel takes the key. Flash.
  6. You balance the teaspoon on the salt. Colonel Blunt takes the key.
     You strike a match, but...
The Duchess draws herself up. "I think not. You have me in the library."
  Clue 6. The Duchess: "At the first flash I was in the conservatory, and could
          see that the key wasn't lying in the study."
You take that step back. Say what's missing, or go 'back', or 'retell' a step.
[Step 7 comes next, in the dark before the first flash.]
