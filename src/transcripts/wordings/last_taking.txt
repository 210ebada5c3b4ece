# The last taking of a speech is never lost.
$ pepper-pot 7

> lay the table
The butler finds something to stand for everything else.

> The Colonel goes to the study and takes the key. The Vicar goes to the gallery. Flash.
  1. You slide the salt over to the butter dish. Colonel Blunt blunders into
     the study.
  2. You balance the teaspoon on the salt. Colonel Blunt takes the key.
  3. You slide the vinegar over to the cheese board. The Vicar tiptoes into the
     gallery.
  4. You strike a match. Lightning! The first flash.
[Step 5 comes next, in the dark before the second flash.]

> The Colonel goes to the kitchen. The Vicar goes to the hall. Flash.
  5. You slide the salt over to the bread basket. Colonel Blunt blunders into
     the kitchen.
  6. You slide the vinegar over to the soup tureen. The Vicar tiptoes into the
     hall.
  7. You strike a match. Lightning! The second flash.
[Step 8 comes next, in the dark before the third flash.]

> The Vicar and Miss Vane go to the study. Flash.
  8. You slide the vinegar over to the butter dish. The Vicar tiptoes into the
     study.
  9. You slide the mustard over to the butter dish. Miss Vane slinks into the
     study.
 10. You strike a match. Lightning! The third flash.
[Step 11 comes next, in the dark before the fourth flash.]

> The Duchess goes to the study. Flash.
 11. You slide the pepper pot over to the butter dish. The Duchess glides into
     the study.
 12. You strike a match. Lightning! The fourth flash.
[Step 13 comes next, in the last spell of darkness, before the lights come on.]

> The Duchess goes to the kitchen, Miss Vane goes to the conservatory and the Vicar goes to the hall.
 13. You slide the pepper pot over to the bread basket. The Duchess glides into
     the kitchen.
 14. You slide the mustard over to the fruit bowl. Miss Vane slinks into the
     conservatory.
 15. You slide the vinegar over to the soup tureen. The Vicar tiptoes into the
     hall.
[Step 16 comes next, in the last spell of darkness, before the lights come on.]

> The Colonel goes to the library, takes the ruby, drops the key and in a flash picks it up again.
The butler bends to your ear. "I didn't quite follow 'in a flash picks it up
again'. You may say 'help'."

> The Colonel goes to the library, opens the cabinet to pick up the ruby and drops the key. The lights come on.
The butler bends to your ear. "I didn't quite follow 'opens the cabinet to pick
up the ruby'. You may say 'help'."

> The Colonel goes to the library and puts the key in his pocket but picks up the ruby. He drops the key. The lights come on.
The butler bends to your ear. "I didn't quite follow 'puts the key in his
pocket but picks up the ruby'. You may say 'help'."

> The Colonel goes to the library, opens the cabinet with the key, picks up the ruby and drops the key. The lights come on.
 16. You slide the salt over to the gravy boat. Colonel Blunt blunders into the
     library.
     (The cabinet is opened by taking the jewel.)
 17. You balance the olive on the salt. Colonel Blunt takes the jewel.
 18. You tip the teaspoon off the salt. Colonel Blunt leaves the key.
 19. You light the candles. The lights come on.
Nobody objects. One by one, the guests turn to look at the salt.
Colonel Blunt breaks the silence. "Dash it all, yes. It was a horse called
Certainty. I had the mess funds on him, and he's still running."
The ruby rolls across the tablecloth, and comes to rest against your plate.
THE SALT DID IT.
