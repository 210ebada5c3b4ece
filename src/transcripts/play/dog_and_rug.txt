# Case 10 is won, after objections about a dog and a rug.
$ pepper-pot 10

> The pepper pot is the Duchess.
The pepper pot is the Duchess.

> lay the table
The butler finds something to stand for everything else.

> The Colonel goes to the study, the Duchess goes to the conservatory, and the Vicar and Miss Vane go to the gallery. Flash.
  1. You slide the salt over to the butter dish. Colonel Blunt blunders into
     the study.
  2. You slide the pepper pot over to the fruit bowl. The Duchess glides into
     the conservatory.
  3. You slide the vinegar over to the cheese board. The Vicar tiptoes into the
     gallery.
  4. You slide the mustard over to the cheese board. Miss Vane slinks into the
     gallery.
  5. You strike a match. Lightning! The first flash.
[Step 6 comes next, in the dark before the second flash.]

> The Colonel goes to the hall.
     You slide the salt over to the soup tureen, but...
Colonel Blunt snorts. "Rot! That animal would have barked the house down at
me."
  Clue 4. The dog, asleep in the hall, never barked. It barks at anyone who
          comes in, except the Vicar.
You take that step back. Say what's missing, or go 'back', or 'retell' a step.
[Step 6 comes next, in the dark before the second flash.]

> He goes to the gallery. The Duchess goes to the kitchen and takes the key. Miss Vane goes to the study. Flash.
  6. You slide the salt over to the cheese board. Colonel Blunt blunders into
     the gallery.
  7. You slide the pepper pot over to the bread basket. The Duchess glides into
     the kitchen.
  8. You balance the teaspoon on the pepper pot. The Duchess takes the key.
  9. You slide the mustard over to the butter dish. Miss Vane slinks into the
     study.
 10. You strike a match. Lightning! The second flash.
[Step 11 comes next, in the dark before the third flash.]

> The Vicar goes to the library. Miss Vane goes to the gallery. Flash.
 11. You slide the vinegar over to the gravy boat. The Vicar tiptoes into the
     library.
 12. You slide the mustard over to the cheese board. Miss Vane slinks into the
     gallery.
 13. You strike a match. Lightning! The third flash.
[Step 14 comes next, in the dark before the fourth flash.]

> The Duchess goes to the conservatory, takes the ruby and drops the key. Miss Vane goes to the library. Flash.
 14. You slide the pepper pot over to the fruit bowl. The Duchess glides into
     the conservatory.
 15. You balance the olive on the pepper pot. The Duchess takes the jewel.
 16. You tip the teaspoon off the pepper pot. The Duchess leaves the key.
 17. You slide the mustard over to the gravy boat. Miss Vane slinks into the
     library.
 18. You strike a match. Lightning! The fourth flash.
[Step 19 comes next, in the last spell of darkness, before the lights come on.]

> The lights come on.
     You light the candles, but...
Colonel Blunt turns the colour of the port. "Now look here! You haven't
explained the rug."
  Clue 5. A rug was rucked up in the dark, by somebody going from the
          conservatory into the library.
You take that step back. Say what's missing, or go 'back', or 'retell' a step.
[Step 19 comes next, in the last spell of darkness, before the lights come on.]

> The Duchess goes to the library. The lights come on.
 19. You slide the pepper pot over to the gravy boat. The Duchess glides into
     the library.
 20. You light the candles. The lights come on.
Nobody objects. One by one, the guests turn to look at the pepper pot.
The Duchess breaks the silence. "One does not steal one's own grandmother's
ruby. One collects it. She lost it at whist in 1874, and she was cheated."
The ruby rolls across the tablecloth, and comes to rest against your plate.
THE PEPPER POT DID IT.
