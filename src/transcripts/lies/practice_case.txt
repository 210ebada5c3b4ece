# The practice case is won by calling clue 10.
$ pepper-pot --liar 0

> lay the table
The butler finds something to stand for everything else.

> The Colonel goes to the study and takes the key. The Vicar goes to the gallery.
  1. You slide the salt over to the butter dish. Colonel Blunt blunders into
     the study.
  2. You balance the teaspoon on the salt. Colonel Blunt takes the key.
  3. You slide the vinegar over to the cheese board. The Vicar tiptoes into the
     gallery.
[Step 4 comes next, in the dark before the first flash.]

> Flash. The Colonel goes to the kitchen. The Vicar goes to the hall. Flash. The Vicar and Miss Vane go to the study. Flash.
  4. You strike a match. Lightning! The first flash.
  5. You slide the salt over to the bread basket. Colonel Blunt blunders into
     the kitchen.
  6. You slide the vinegar over to the soup tureen. The Vicar tiptoes into the
     hall.
  7. You strike a match. Lightning! The second flash.
  8. You slide the vinegar over to the butter dish. The Vicar tiptoes into the
     study.
  9. You slide the mustard over to the butter dish. Miss Vane slinks into the
     study.
 10. You strike a match. Lightning! The third flash.
[Step 11 comes next, in the dark before the fourth flash.]

> The Duchess goes to the study. Flash.
 11. You slide the pepper pot over to the butter dish. The Duchess glides into
     the study.
     You strike a match, but...
Colonel Blunt snorts. "Rot! You have me in the kitchen."
  Clue 10. Colonel Blunt: "At the fourth flash I was in the conservatory with
           the Duchess."
You take that step back. Say what's missing, or go 'back', or 'retell' a step.
[Step 12 comes next, in the dark before the fourth flash.]

> Clue 10 is a lie! Flash.
 12. You rap the salt with your knife. Clue 10 is Colonel Blunt's lie.
 13. You strike a match. Lightning! The fourth flash.
[Step 14 comes next, in the last spell of darkness, before the lights come on.]

> He goes to the library, takes the ruby and drops the key.
 14. You slide the salt over to the gravy boat. Colonel Blunt blunders into the
     library.
 15. You balance the olive on the salt. Colonel Blunt takes the jewel.
 16. You tip the teaspoon off the salt. Colonel Blunt leaves the key.
[Step 17 comes next, in the last spell of darkness, before the lights come on.]

> The Duchess goes to the kitchen, Miss Vane goes to the conservatory and the Vicar goes to the hall.
 17. You slide the pepper pot over to the bread basket. The Duchess glides into
     the kitchen.
 18. You slide the mustard over to the fruit bowl. Miss Vane slinks into the
     conservatory.
 19. You slide the vinegar over to the soup tureen. The Vicar tiptoes into the
     hall.
[Step 20 comes next, in the last spell of darkness, before the lights come on.]

> The lights come on.
 20. You light the candles. The lights come on.
Nobody objects. One by one, the guests turn to look at the salt.
Colonel Blunt breaks the silence. "Dash it all, yes. It was a horse called
Certainty. I had the mess funds on him, and he's still running."
The ruby rolls across the tablecloth, and comes to rest against your plate.
THE SALT DID IT.
