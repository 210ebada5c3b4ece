# Taking the key out of one's own pocket is keeping it.
$ pepper-pot 7

> lay the table
The butler finds something to stand for everything else.

> The Colonel goes to the study and takes the key.
  1. You slide the salt over to the butter dish. Colonel Blunt blunders into
     the study.
  2. You balance the teaspoon on the salt. Colonel Blunt takes the key.
[Step 3 comes next, in the dark before the first flash.]

> He takes the key out of his pocket.
     Colonel Blunt keeps the key.

> He takes the key out, drops it and takes it from the floor.
     Colonel Blunt keeps the key.
  3. You tip the teaspoon off the salt. Colonel Blunt leaves the key.
  4. You balance the teaspoon on the salt. Colonel Blunt takes the key.
[Step 5 comes next, in the dark before the first flash.]

> The Duchess takes the key from her handbag.
     You balance the teaspoon on the pepper pot, but...
The Duchess lays down her fork. "I think not. I can't pick that up. You have me
in the conservatory. You have the key in Colonel Blunt's pocket."
(That's physically impossible.)
You take that step back. Say what's missing, or go 'back', or 'retell' a step.
[Step 5 comes next, in the dark before the first flash.]

> The Colonel takes the key.
     You balance the teaspoon on the salt, but...
Colonel Blunt turns the colour of the port. "Now look here! I can't pick that
up. You have me in the study. You have the key in my pocket."
(That's physically impossible.)
You take that step back. Say what's missing, or go 'back', or 'retell' a step.
[Step 5 comes next, in the dark before the first flash.]

> story
YOUR STORY SO FAR
  1. Colonel Blunt blunders into the study.
  2. Colonel Blunt takes the key.
  3. Colonel Blunt leaves the key.
  4. Colonel Blunt takes the key.
