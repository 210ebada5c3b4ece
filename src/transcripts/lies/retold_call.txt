# A call is retold and struck, and a hint brings the right one.
$ pepper-pot --liar 0

> lay the table
The butler finds something to stand for everything else.

> Clue 11 is a lie.
  1. You rap the salt with your knife. Clue 11 is Colonel Blunt's lie.
[Step 2 comes next, in the dark before the first flash.]

> The Colonel goes to the study and takes the key. The Vicar goes to the gallery.
  2. You slide the salt over to the butter dish. Colonel Blunt blunders into
     the study.
  3. You balance the teaspoon on the salt. Colonel Blunt takes the key.
  4. You slide the vinegar over to the cheese board. The Vicar tiptoes into the
     gallery.
[Step 5 comes next, in the dark before the first flash.]

> Flash.
  5. You strike a match. Lightning! The first flash.
[Step 6 comes next, in the dark before the second flash.]

> retell 1 clue 8 is a lie
"Let me put that another way," you say.
  1. You rap the mustard with your knife. Clue 8 is Miss Vane's lie.
  2. You slide the salt over to the butter dish. Colonel Blunt blunders into
     the study.
     You balance the teaspoon on the salt, but...
Colonel Blunt thumps the table. "Rot! You can't have one of us lie and another
steal."
  Clue 14. Just one of the guests' statements is a lie, and the thief told it.
You take that step back. Say what's missing, or go 'back', or 'retell' a step.
[Step 3 comes next, in the dark before the first flash. Set aside: 3 steps, to
'go on' with or 'skip'.]

> strike 1
"Let me put that another way," you say.
  1. You slide the salt over to the butter dish. Colonel Blunt blunders into
     the study.
[Step 2 comes next, in the dark before the first flash. Set aside: 3 steps, to
'go on' with or 'skip'.]

> go on
  2. You balance the teaspoon on the salt. Colonel Blunt takes the key.
  3. You slide the vinegar over to the cheese board. The Vicar tiptoes into the
     gallery.
  4. You strike a match. Lightning! The first flash.
[Step 5 comes next, in the dark before the second flash.]

> The Colonel goes to the kitchen. The Vicar goes to the hall. Flash. The Vicar and Miss Vane go to the study. Flash.
  5. You slide the salt over to the bread basket. Colonel Blunt blunders into
     the kitchen.
  6. You slide the vinegar over to the soup tureen. The Vicar tiptoes into the
     hall.
  7. You strike a match. Lightning! The second flash.
  8. You slide the vinegar over to the butter dish. The Vicar tiptoes into the
     study.
  9. You slide the mustard over to the butter dish. Miss Vane slinks into the
     study.
 10. You strike a match. Lightning! The third flash.
[Step 11 comes next, in the dark before the fourth flash.]

> The Colonel goes to the library, takes the ruby and drops the key. The Duchess goes to the study, Miss Vane goes to the conservatory and the Vicar goes to the hall.
 11. You slide the salt over to the gravy boat. Colonel Blunt blunders into the
     library.
 12. You balance the olive on the salt. Colonel Blunt takes the jewel.
 13. You tip the teaspoon off the salt. Colonel Blunt leaves the key.
 14. You slide the pepper pot over to the butter dish. The Duchess glides into
     the study.
 15. You slide the mustard over to the fruit bowl. Miss Vane slinks into the
     conservatory.
 16. You slide the vinegar over to the soup tureen. The Vicar tiptoes into the
     hall.
[Step 17 comes next, in the dark before the fourth flash.]

> hint
The butler bends to your ear. "Might I suggest 'clue 10 is a lie'?"

> story
YOUR STORY SO FAR
  1. Colonel Blunt blunders into the study.
  2. Colonel Blunt takes the key.
  3. The Vicar tiptoes into the gallery.
  4. Lightning! The first flash.
  5. Colonel Blunt blunders into the kitchen.
  6. The Vicar tiptoes into the hall.
  7. Lightning! The second flash.
  8. The Vicar tiptoes into the study.
  9. Miss Vane slinks into the study.
 10. Lightning! The third flash.
 11. Colonel Blunt blunders into the library.
 12. Colonel Blunt takes the jewel.
 13. Colonel Blunt leaves the key.
 14. The Duchess glides into the study.
 15. Miss Vane slinks into the conservatory.
 16. The Vicar tiptoes into the hall.
