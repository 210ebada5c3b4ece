# The lights can't come on without a call, and by then it's too late for clue 10.
$ pepper-pot --liar 0

> lay the table
The butler finds something to stand for everything else.

> The Colonel goes to the study and takes the key. The Vicar goes to the gallery.
  1. You slide the salt over to the butter dish. Colonel Blunt blunders into
     the study.
  2. You balance the teaspoon on the salt. Colonel Blunt takes the key.
  3. You slide the vinegar over to the cheese board. The Vicar tiptoes into the
     gallery.
[Step 4 comes next, in the dark before the first flash.]

> Flash. The Colonel goes to the kitchen. The Vicar goes to the hall. Flash. The Vicar and Miss Vane go to the study. The Colonel goes to the library. Flash.
  4. You strike a match. Lightning! The first flash.
  5. You slide the salt over to the bread basket. Colonel Blunt blunders into
     the kitchen.
  6. You slide the vinegar over to the soup tureen. The Vicar tiptoes into the
     hall.
  7. You strike a match. Lightning! The second flash.
  8. You slide the vinegar over to the butter dish. The Vicar tiptoes into the
     study.
  9. You slide the mustard over to the butter dish. Miss Vane slinks into the
     study.
 10. You slide the salt over to the gravy boat. Colonel Blunt blunders into the
     library.
 11. You strike a match. Lightning! The third flash.
[Step 12 comes next, in the dark before the fourth flash.]

> The Colonel goes to the conservatory. Flash.
 12. You slide the salt over to the fruit bowl. Colonel Blunt blunders into the
     conservatory.
 13. You strike a match. Lightning! The fourth flash.
[Step 14 comes next, in the last spell of darkness, before the lights come on.]

> The Colonel goes to the library, takes the ruby and drops the key. Miss Vane goes to the conservatory and the Vicar goes to the hall. The lights come on.
 14. You slide the salt over to the gravy boat. Colonel Blunt blunders into the
     library.
 15. You balance the olive on the salt. Colonel Blunt takes the jewel.
 16. You tip the teaspoon off the salt. Colonel Blunt leaves the key.
 17. You slide the mustard over to the fruit bowl. Miss Vane slinks into the
     conservatory.
 18. You slide the vinegar over to the soup tureen. The Vicar tiptoes into the
     hall.
     You light the candles, but...
The Duchess draws herself up. "I think not. You have me in the conservatory."
  Clue 12. The Duchess: "When the lights came on I was in the kitchen, and
           glimpsed a man in the library."
The Duchess lays down her fork. "Certainly not. You haven't said which of us
lied."
  Clue 14. Just one of the guests' statements is a lie, and the thief told it.
You take that step back. Say what's missing, or go 'back', or 'retell' a step.
[Step 19 comes next, in the last spell of darkness, before the lights come on.]

> Clue 10 is a lie.
     You rap the salt with your knife, but...
Colonel Blunt thumps the table. "Rot! You have it all just as I said."
  Clue 10. Colonel Blunt: "At the fourth flash I was in the conservatory with
           the Duchess."
You take that step back. Say what's missing, or go 'back', or 'retell' a step.
[Step 19 comes next, in the last spell of darkness, before the lights come on.]

> check
The butler bends to your ear. "I fear that no ending would suit the story so
far. I should go 'back to 13'."
