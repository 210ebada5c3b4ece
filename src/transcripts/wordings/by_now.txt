# The practice case is won with a flash that goes by, and lights that are on by now.
$ pepper-pot --liar 0

> lay the table
The butler finds something to stand for everything else.

> The Colonel goes to the study and takes the key. The Vicar goes to the gallery.
  1. You slide the salt over to the butter dish. Colonel Blunt blunders into
     the study.
  2. You balance the teaspoon on the salt. Colonel Blunt takes the key.
  3. You slide the vinegar over to the cheese board. The Vicar tiptoes into the
     gallery.
[Step 4 comes next, in the dark before the first flash.]

> The first flash goes by.
  4. You strike a match. Lightning! The first flash.
[Step 5 comes next, in the dark before the second flash.]

> The Colonel goes to the kitchen. The Vicar goes to the hall. Flash.
  5. You slide the salt over to the bread basket. Colonel Blunt blunders into
     the kitchen.
  6. You slide the vinegar over to the soup tureen. The Vicar tiptoes into the
     hall.
  7. You strike a match. Lightning! The second flash.
[Step 8 comes next, in the dark before the third flash.]

> The Vicar and Miss Vane go to the study. Flash.
  8. You slide the vinegar over to the butter dish. The Vicar tiptoes into the
     study.
  9. You slide the mustard over to the butter dish. Miss Vane slinks into the
     study.
 10. You strike a match. Lightning! The third flash.
[Step 11 comes next, in the dark before the fourth flash.]

> The Duchess goes to the study. Clue 10 is a lie! Flash.
 11. You slide the pepper pot over to the butter dish. The Duchess glides into
     the study.
 12. You rap the salt with your knife. Clue 10 is Colonel Blunt's lie.
 13. You strike a match. Lightning! The fourth flash.
[Step 14 comes next, in the last spell of darkness, before the lights come on.]

> Move her to the kitchen. Miss Vane goes to the conservatory and the Vicar goes to the hall.
 14. You slide the pepper pot over to the bread basket. The Duchess glides into
     the kitchen.
 15. You slide the mustard over to the fruit bowl. Miss Vane slinks into the
     conservatory.
 16. You slide the vinegar over to the soup tureen. The Vicar tiptoes into the
     hall.
[Step 17 comes next, in the last spell of darkness, before the lights come on.]

> The Colonel crosses the kitchen, enters the library, takes the key from his pocket, unlocks the cabinet, takes the ruby and drops the key.
     Colonel Blunt stays put.
 17. You slide the salt over to the gravy boat. Colonel Blunt blunders into the
     library.
     Colonel Blunt keeps the key.
     (The cabinet is opened by taking the jewel.)
 18. You balance the olive on the salt. Colonel Blunt takes the jewel.
 19. You tip the teaspoon off the salt. Colonel Blunt leaves the key.
[Step 20 comes next, in the last spell of darkness, before the lights come on.]

> By now the lights are on.
 20. You light the candles. The lights come on.
Nobody objects. One by one, the guests turn to look at the salt.
Colonel Blunt breaks the silence. "Dash it all, yes. It was a horse called
Certainty. I had the mess funds on him, and he's still running."
The ruby rolls across the tablecloth, and comes to rest against your plate.
THE SALT DID IT.
