# A call comes too late, or after another guest's theft, or after another call.
$ pepper-pot --liar 0

> lay the table
The butler finds something to stand for everything else.

> The Colonel goes to the study and takes the key. The Vicar goes to the gallery.
  1. You slide the salt over to the butter dish. Colonel Blunt blunders into
     the study.
  2. You balance the teaspoon on the salt. Colonel Blunt takes the key.
  3. You slide the vinegar over to the cheese board. The Vicar tiptoes into the
     gallery.
[Step 4 comes next, in the dark before the first flash.]

> Flash.
  4. You strike a match. Lightning! The first flash.
[Step 5 comes next, in the dark before the second flash.]

> Clue 7 is a lie.
     You rap the vinegar with your knife, but...
The Vicar lifts a timid finger. "I hate to be a nuisance. You have it all just
as I said."
  Clue 7. The Vicar: "At the first flash I was alone in the gallery."
The Vicar looks pained. "I hate to be a nuisance. You can't have one of us lie
and another steal."
  Clue 14. Just one of the guests' statements is a lie, and the thief told it.
You take that step back. Say what's missing, or go 'back', or 'retell' a step.
[Step 5 comes next, in the dark before the second flash.]

> Clue 9 is a lie.
     You rap the vinegar with your knife, but...
The Vicar looks pained. "I hate to be a nuisance. You can't have one of us lie
and another steal."
  Clue 14. Just one of the guests' statements is a lie, and the thief told it.
You take that step back. Say what's missing, or go 'back', or 'retell' a step.
[Step 5 comes next, in the dark before the second flash.]

> check
The butler bends to your ear. "It could all have happened just as you say, so
far."

> Clue 11 is a lie.
  5. You rap the salt with your knife. Clue 11 is Colonel Blunt's lie.
[Step 6 comes next, in the dark before the second flash.]

> back
"Or so the thief would have us think," you say, and put things back as they
were.
[Step 5 comes next, in the dark before the second flash. Set aside: 1 step, to
'go on' with or 'skip'.]

> Clue 10 is a lie.
  5. You rap the salt with your knife. Clue 10 is Colonel Blunt's lie.
[Step 6 comes next, in the dark before the second flash. Set aside: 1 step, to
'go on' with or 'skip'.]

> story
YOUR STORY SO FAR
  1. Colonel Blunt blunders into the study.
  2. Colonel Blunt takes the key.
  3. The Vicar tiptoes into the gallery.
  4. Lightning! The first flash.
  5. Clue 10 is Colonel Blunt's lie.
SET ASIDE
  6. Clue 11 is Colonel Blunt's lie.

> go on
     You rap the salt with your knife, but...
Colonel Blunt thumps the table. "Poppycock! You've already called clue 10 a
lie."
  Clue 14. Just one of the guests' statements is a lie, and the thief told it.
You take that step back. Say what's missing, or go 'back', or 'retell' a step.
[Step 6 comes next, in the dark before the second flash. Set aside: 1 step, to
'go on' with or 'skip'.]
