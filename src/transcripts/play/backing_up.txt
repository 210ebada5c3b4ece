# Backing up, skipping, retelling and striking, and what stops each.
$ pepper-pot 7

> back
The butler bends to your ear. "You haven't begun the story yet."

> skip
The butler bends to your ear. "Nothing has been set aside."

> lay the table
The butler finds something to stand for everything else.

> The Colonel goes to the study and takes the key. The Vicar goes to the gallery. Flash.
  1. You slide the salt over to the butter dish. Colonel Blunt blunders into
     the study.
  2. You balance the teaspoon on the salt. Colonel Blunt takes the key.
  3. You slide the vinegar over to the cheese board. The Vicar tiptoes into the
     gallery.
  4. You strike a match. Lightning! The first flash.
[Step 5 comes next, in the dark before the second flash.]

> The Colonel goes to the kitchen. The Vicar goes to the hall.
  5. You slide the salt over to the bread basket. Colonel Blunt blunders into
     the kitchen.
  6. You slide the vinegar over to the soup tureen. The Vicar tiptoes into the
     hall.
[Step 7 comes next, in the dark before the second flash.]

> The lights go out.
The butler bends to your ear. "That moment has passed, unless you go 'back'."

> back to 7
The butler bends to your ear. "That would need a number from 1 to 6, as in the
'story' so far."

> undo
"Or so the thief would have us think," you say, and put things back as they
were.
[Step 6 comes next, in the dark before the second flash. Set aside: 1 step, to
'go on' with or 'skip'.]

> back 2
"Or so the thief would have us think," you say, and put things back as they
were.
[Step 4 comes next, in the dark before the first flash. Set aside: 3 steps, to
'go on' with or 'skip'.]

> skip
You let 1 step go unsaid.
[Step 4 comes next, in the dark before the first flash. Set aside: 2 steps, to
'go on' with or 'skip'.]

> story
YOUR STORY SO FAR
  1. Colonel Blunt blunders into the study.
  2. Colonel Blunt takes the key.
  3. The Vicar tiptoes into the gallery.
SET ASIDE
  4. Colonel Blunt blunders into the kitchen.
  5. The Vicar tiptoes into the hall.

> go on
     You slide the salt over to the bread basket, but...
Colonel Blunt thumps the table. "Rot! You've already had me grope as far as the
study. Nobody could manage two doors in one spell of darkness."
(That's physically impossible.)
You take that step back. Say what's missing, or go 'back', or 'retell' a step.
[Step 4 comes next, in the dark before the first flash. Set aside: 2 steps, to
'go on' with or 'skip'.]

> retell 1 the Colonel goes to the gallery
"Let me put that another way," you say.
     You slide the salt over to the cheese board, but...
Colonel Blunt thumps the table. "Poppycock! There's no door from the kitchen to
the gallery, and I don't walk through walls."
(That's physically impossible.)
You keep to the story as it was.
You take that step back. Say what's missing, or go 'back', or 'retell' a step.
[Step 4 comes next, in the dark before the first flash. Set aside: 2 steps, to
'go on' with or 'skip'.]

> strike 1
"Let me put that another way," you say.
     You balance the teaspoon on the salt, but...
Colonel Blunt thumps the table. "Poppycock! I can't pick that up. You have me
in the kitchen. You have the key lying in the study."
(That's physically impossible.)
You take that step back. Say what's missing, or go 'back', or 'retell' a step.
[Step 1 comes next, in the dark before the first flash. Set aside: 4 steps, to
'go on' with or 'skip'.]

> story
You haven't begun.
SET ASIDE
  1. Colonel Blunt takes the key.
  2. The Vicar tiptoes into the gallery.
  3. Colonel Blunt blunders into the kitchen.
  4. The Vicar tiptoes into the hall.

> skip all
You let 4 steps go unsaid.
[Step 1 comes next, in the dark before the first flash.]

> go on
The butler bends to your ear. "Nothing has been set aside."
