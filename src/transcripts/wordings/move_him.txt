# 'move' moves nobody in place of a name that isn't known, and knows 'him' and 'her'.
$ pepper-pot 7

> lay the table
The butler finds something to stand for everything else.

> fetch the wine glass
The butler fetches the wine glass.

> The wine glass is the Duchess.
The wine glass is the Duchess. The pepper pot goes back to being itself.

> The Colonel stays.
     Colonel Blunt stays put.

> Move the glass to the study.
The butler bends to your ear. "I didn't quite follow 'move the glass to the
study'. You may say 'help'."

> Move the Duches to the study.
The butler bends to your ear. "I didn't quite follow 'move the duches to the
study'. You may say 'help'."

> Slide the candlestick over to the gravy boat.
The butler bends to your ear. "I didn't quite follow 'slide the candlestick
over to the gravy boat'. You may say 'help'."

> Move her to the study.
  1. You slide the wine glass over to the butter dish. The Duchess glides into
     the study.
[Step 2 comes next, in the dark before the first flash.]

> Slide him over to the gravy boat.
  2. You slide the salt over to the gravy boat. Colonel Blunt blunders into the
     library.
[Step 3 comes next, in the dark before the first flash.]

> The Vicar waits, then creeps like a cat into the gallery.
     The Vicar stays put.
  3. You slide the vinegar over to the cheese board. The Vicar tiptoes into the
     gallery.
[Step 4 comes next, in the dark before the first flash.]

> story
YOUR STORY SO FAR
  1. The Duchess glides into the study.
  2. Colonel Blunt blunders into the library.
  3. The Vicar tiptoes into the gallery.
