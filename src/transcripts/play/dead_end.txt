# The butler finds where case 1 went wrong, and the lights bring four objections.
$ pepper-pot 1

> lay the table
The butler finds something to stand for everything else.

> The Duchess goes to the study. The Vicar goes to the kitchen. Flash.
  1. You slide the pepper pot over to the butter dish. The Duchess glides into
     the study.
  2. You slide the vinegar over to the bread basket. The Vicar tiptoes into the
     kitchen.
  3. You strike a match. Lightning! The first flash.
[Step 4 comes next, in the dark before the second flash.]

> The Colonel goes to the library. The Duchess goes to the hall. Flash.
  4. You slide the salt over to the gravy boat. Colonel Blunt blunders into the
     library.
  5. You slide the pepper pot over to the soup tureen. The Duchess glides into
     the hall.
  6. You strike a match. Lightning! The second flash.
[Step 7 comes next, in the dark before the third flash.]

> The Colonel goes to the hall. The Vicar goes to the study. Miss Vane goes to the hall. Flash.
  7. You slide the salt over to the soup tureen. Colonel Blunt blunders into
     the hall.
  8. You slide the vinegar over to the butter dish. The Vicar tiptoes into the
     study.
  9. You slide the mustard over to the soup tureen. Miss Vane slinks into the
     hall.
     You strike a match, but...
The Duchess draws herself up. "I think not. You have me in the hall."
  Clue 9. The Duchess: "At the third flash I was in the conservatory, and
          glimpsed a woman in the hall."
You take that step back. Say what's missing, or go 'back', or 'retell' a step.
[Step 10 comes next, in the dark before the third flash.]

> The Duchess goes to the conservatory. Flash.
 10. You slide the pepper pot over to the fruit bowl. The Duchess glides into
     the conservatory.
 11. You strike a match. Lightning! The third flash.
[Step 12 comes next, in the dark before the fourth flash.]

> The Colonel goes to the study. Flash.
 12. You slide the salt over to the butter dish. Colonel Blunt blunders into
     the study.
 13. You strike a match. Lightning! The fourth flash.
[Step 14 comes next, in the last spell of darkness, before the lights come on.]

> check
The butler bends to your ear. "I fear that no ending would suit the story so
far. I should go 'back to 13'."

> The lights come on.
     You light the candles, but...
Colonel Blunt turns the colour of the port. "Poppycock! You have the jewel
still in its cabinet in the study."
  Clue 1. The jewel is in none of the rooms, so somebody at this table still
          has it.
The Duchess draws herself up. "How very inventive. You have the key lying in
the kitchen."
  Clue 2. The key was found afterwards in the study, on the floor.
Colonel Blunt thumps the table. "Poppycock! You have me in the study."
  Clue 12. Colonel Blunt: "When the lights came on I was in the hall, and
           glimpsed a woman in the study."
Miss Vane blows a smoke ring. "Darling, no. You have me in the hall."
  Clue 13. Miss Vane: "When the lights came on I was in the kitchen, and saw
           that the cabinet was empty."
You take that step back. Say what's missing, or go 'back', or 'retell' a step.
[Step 14 comes next, in the last spell of darkness, before the lights come on.]

> back to 12
"Or so the thief would have us think," you say, and put things back as they
were.
[Step 12 comes next, in the dark before the fourth flash. Set aside: 2 steps,
to 'go on' with or 'skip'.]

> skip all
You let 2 steps go unsaid.
[Step 12 comes next, in the dark before the fourth flash.]

> hint
The butler bends to your ear. "Might I suggest 'the Duchess goes to the
kitchen'?"
