# Case 3 with a liar is won by a call just before the lights.
$ pepper-pot --liar 3

> lay the table
The butler finds something to stand for everything else.

> The Colonel goes to the conservatory. The Duchess goes to the library. Flash.
  1. You slide the salt over to the fruit bowl. Colonel Blunt blunders into the
     conservatory.
  2. You slide the pepper pot over to the gravy boat. The Duchess glides into
     the library.
  3. You strike a match. Lightning! The first flash.
[Step 4 comes next, in the dark before the second flash.]

> The Colonel goes to the gallery. The Duchess goes to the study. Flash.
  4. You slide the salt over to the cheese board. Colonel Blunt blunders into
     the gallery.
  5. You slide the pepper pot over to the butter dish. The Duchess glides into
     the study.
  6. You strike a match. Lightning! The second flash.
[Step 7 comes next, in the dark before the third flash.]

> The Duchess goes to the conservatory and takes the key. Flash.
  7. You slide the pepper pot over to the fruit bowl. The Duchess glides into
     the conservatory.
  8. You balance the teaspoon on the pepper pot. The Duchess takes the key.
  9. You strike a match. Lightning! The third flash.
[Step 10 comes next, in the dark before the fourth flash.]

> She goes to the gallery, takes the ruby and drops the key. Miss Vane goes to the conservatory. Flash.
 10. You slide the pepper pot over to the cheese board. The Duchess glides into
     the gallery.
 11. You balance the olive on the pepper pot. The Duchess takes the jewel.
 12. You tip the teaspoon off the pepper pot. The Duchess leaves the key.
 13. You slide the mustard over to the fruit bowl. Miss Vane slinks into the
     conservatory.
 14. You strike a match. Lightning! The fourth flash.
[Step 15 comes next, in the last spell of darkness, before the lights come on.]

> The Duchess goes to the kitchen and hides the ruby in the flour bin. The lights come on.
 15. You slide the pepper pot over to the bread basket. The Duchess glides into
     the kitchen.
 16. You tip the olive off the pepper pot. The Duchess leaves the jewel.
     You light the candles, but...
The Duchess raises her lorgnette. "How very inventive. You have the Vicar in
the hall."
  Clue 12. The Duchess: "When the lights came on I was in the kitchen, and
           could see that nobody was in the hall."
The Duchess draws herself up. "I think not. You haven't said which of us lied."
  Clue 14. Just one of the guests' statements is a lie, and the thief told it.
You take that step back. Say what's missing, or go 'back', or 'retell' a step.
[Step 17 comes next, in the last spell of darkness, before the lights come on.]

> Clue 12 is a lie. The lights come on.
 17. You rap the pepper pot with your knife. Clue 12 is the Duchess's lie.
 18. You light the candles. The lights come on.
Nobody objects. One by one, the guests turn to look at the pepper pot.
The Duchess breaks the silence. "One does not steal one's own grandmother's
ruby. One collects it. She lost it at whist in 1874, and she was cheated."
THE PEPPER POT DID IT.
