# Two glasses both have parts, and backing up doesn't undo their fetching.
$ pepper-pot 7

> the salt is the Colonel and the butter dish is the study
The salt is Colonel Blunt.
The butter dish is the study.

> the salt goes to the butter dish
  1. You slide the salt over to the butter dish. Colonel Blunt blunders into
     the study.
[Step 2 comes next, in the dark before the first flash.]

> fetch the wine glass
The butler fetches the wine glass.

> fetch the port glass
The butler fetches the port glass.

> story
YOUR STORY SO FAR
  1. Colonel Blunt blunders into the study.

> back
"Or so the thief would have us think," you say, and put things back as they
were.
[Step 1 comes next, in the dark before the first flash. Set aside: 1 step, to
'go on' with or 'skip'.]

> the glass is the Vicar
The butler bends to your ear. "I didn't quite follow 'the glass is the vicar'.
You may say 'help'."

> the wine glass is the Vicar and the port glass is the Duchess
The wine glass is the Vicar.
The port glass is the Duchess.

> the port glass and the wine glass go to the study
  1. You slide the port glass over to the butter dish. The Duchess glides into
     the study.
  2. You slide the wine glass over to the butter dish. The Vicar tiptoes into
     the study.
[Step 3 comes next, in the dark before the first flash. Set aside: 1 step, to
'go on' with or 'skip'.]

> the wine glass is the Colonel
The wine glass is Colonel Blunt, and is no longer the Vicar. The salt goes back
to being itself.

> retell 2 the wine glass goes to the study
"Let me put that another way," you say.
  2. You slide the wine glass over to the butter dish. Colonel Blunt blunders
     into the study.

> story
YOUR STORY SO FAR
  1. The Duchess glides into the study.
  2. Colonel Blunt blunders into the study.
SET ASIDE
  3. Colonel Blunt blunders into the study.
