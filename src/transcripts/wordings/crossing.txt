# Crossing the room that a guest is in is staying.
$ pepper-pot 7

> lay the table
The butler finds something to stand for everything else.

> The Vicar crosses the hall and enters the gallery.
     The Vicar stays put.
  1. You slide the vinegar over to the cheese board. The Vicar tiptoes into the
     gallery.
[Step 2 comes next, in the dark before the first flash.]

> The Duchess wanders about in the conservatory.
     The Duchess stays put.

> The Colonel tiptoes across the study.
  2. You slide the salt over to the butter dish. Colonel Blunt blunders into
     the study.
[Step 3 comes next, in the dark before the first flash.]

> He creeps down the study and takes the key.
     Colonel Blunt stays put.
  3. You balance the teaspoon on the salt. Colonel Blunt takes the key.
[Step 4 comes next, in the dark before the first flash.]

> Miss Vane goes into the kitchen.
     You slide the mustard over to the bread basket, but...
Miss Vane laughs. "Who wrote this? I can't go into the kitchen when I'm in it
already."
(That's physically impossible.)
You take that step back. Say what's missing, or go 'back', or 'retell' a step.
[Step 4 comes next, in the dark before the first flash.]

> story
YOUR STORY SO FAR
  1. The Vicar tiptoes into the gallery.
  2. Colonel Blunt blunders into the study.
  3. Colonel Blunt takes the key.
