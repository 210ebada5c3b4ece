# Case 8 is won, after objections about a cobweb and a hiding place.
$ pepper-pot 8

> lay the table
The butler finds something to stand for everything else.

> The Vicar goes to the kitchen.
     You slide the vinegar over to the bread basket, but...
The Vicar coughs gently. "Oh dear, no. I'd have come out wearing that cobweb."
  Clue 4. A cobweb hangs unbroken across the door between the kitchen and the
          gallery.
You take that step back. Say what's missing, or go 'back', or 'retell' a step.
[Step 1 comes next, in the dark before the first flash.]

> The Colonel, the Duchess and the Vicar go to the library. The Colonel pockets the key. Miss Vane goes to the study. Flash.
  1. You slide the salt over to the gravy boat. Colonel Blunt blunders into the
     library.
  2. You slide the pepper pot over to the gravy boat. The Duchess glides into
     the library.
  3. You slide the vinegar over to the gravy boat. The Vicar tiptoes into the
     library.
  4. You balance the teaspoon on the salt. Colonel Blunt takes the key.
  5. You slide the mustard over to the butter dish. Miss Vane slinks into the
     study.
  6. You strike a match. Lightning! The first flash.
[Step 7 comes next, in the dark before the second flash.]

> The Vicar and Miss Vane go to the conservatory. Flash.
  7. You slide the vinegar over to the fruit bowl. The Vicar tiptoes into the
     conservatory.
  8. You slide the mustard over to the fruit bowl. Miss Vane slinks into the
     conservatory.
  9. You strike a match. Lightning! The second flash.
[Step 10 comes next, in the dark before the third flash.]

> The Colonel goes to the conservatory, unlocks the cabinet, takes the ruby and drops the key on the floor. The Duchess goes to the gallery.
 10. You slide the salt over to the fruit bowl. Colonel Blunt blunders into the
     conservatory.
     (The cabinet is opened by taking the jewel.)
 11. You balance the olive on the salt. Colonel Blunt takes the jewel.
 12. You tip the teaspoon off the salt. Colonel Blunt leaves the key.
 13. You slide the pepper pot over to the cheese board. The Duchess glides into
     the gallery.
[Step 14 comes next, in the dark before the third flash.]

> The fourth flash.
 14. You strike a match. Lightning! The third flash.
 15. You strike a match. Lightning! The fourth flash.
[Step 16 comes next, in the last spell of darkness, before the lights come on.]

> The Colonel goes to the kitchen. The lights come on.
 16. You slide the salt over to the bread basket. Colonel Blunt blunders into
     the kitchen.
     You light the candles, but...
Colonel Blunt turns the colour of the port. "Now look here! You have the jewel
in my pocket."
  Clue 1. The jewel was found afterwards in the kitchen, in the flour bin.
You take that step back. Say what's missing, or go 'back', or 'retell' a step.
[Step 17 comes next, in the last spell of darkness, before the lights come on.]

> He hides the ruby in the flour bin. The lights come on.
 17. You tip the olive off the salt. Colonel Blunt leaves the jewel.
 18. You light the candles. The lights come on.
Nobody objects. One by one, the guests turn to look at the salt.
Colonel Blunt breaks the silence. "Dash it all, yes. It was a horse called
Certainty. I had the mess funds on him, and he's still running."
THE SALT DID IT.
