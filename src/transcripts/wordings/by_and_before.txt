# A flash happens though 'by' or 'before' follows it.
$ pepper-pot 7

> lay the table
The butler finds something to stand for everything else.

> The Colonel goes to the study and takes the key. The Vicar goes to the gallery.
  1. You slide the salt over to the butter dish. Colonel Blunt blunders into
     the study.
  2. You balance the teaspoon on the salt. Colonel Blunt takes the key.
  3. You slide the vinegar over to the cheese board. The Vicar tiptoes into the
     gallery.
[Step 4 comes next, in the dark before the first flash.]

> Lit by the first flash, the Colonel goes to the kitchen.
The butler bends to your ear. "I didn't quite follow 'lit by the first flash'.
You may say 'help'."

> The first flash is followed by thunder. The Colonel goes to the kitchen. The Vicar goes to the hall.
  4. You strike a match. Lightning! The first flash.
  5. You slide the salt over to the bread basket. Colonel Blunt blunders into
     the kitchen.
  6. You slide the vinegar over to the soup tureen. The Vicar tiptoes into the
     hall.
[Step 7 comes next, in the dark before the second flash.]

> The second flash is brighter than before.
  7. You strike a match. Lightning! The second flash.
[Step 8 comes next, in the dark before the third flash.]

> The Vicar and Miss Vane go to the study.
  8. You slide the vinegar over to the butter dish. The Vicar tiptoes into the
     study.
  9. You slide the mustard over to the butter dish. Miss Vane slinks into the
     study.
[Step 10 comes next, in the dark before the third flash.]

> By the fourth flash, the Duchess goes to the study.
 10. You strike a match. Lightning! The third flash.
 11. You slide the pepper pot over to the butter dish. The Duchess glides into
     the study.
[Step 12 comes next, in the dark before the fourth flash.]

> story
YOUR STORY SO FAR
  1. Colonel Blunt blunders into the study.
  2. Colonel Blunt takes the key.
  3. The Vicar tiptoes into the gallery.
  4. Lightning! The first flash.
  5. Colonel Blunt blunders into the kitchen.
  6. The Vicar tiptoes into the hall.
  7. Lightning! The second flash.
  8. The Vicar tiptoes into the study.
  9. Miss Vane slinks into the study.
 10. Lightning! The third flash.
 11. The Duchess glides into the study.
