# The wine glass did it.
$ pepper-pot 7

> fetch the wine glass
The butler fetches the wine glass.

> fetch candlestick
The butler fetches the candlestick.

> fetch the decanter
The butler fetches the decanter.

> fetch a grape
The butler fetches the grape.

> The wine glass is the Colonel, the candlestick is the study, the decanter is the key and the grape is the jewel.
The wine glass is Colonel Blunt.
The candlestick is the study.
The decanter is the key.
The grape is the jewel.

> lay the table
The butler finds something to stand for everything else.

> The wine glass goes to the candlestick and takes the decanter. The Vicar goes to the gallery. Flash.
  1. You slide the wine glass over to the candlestick. Colonel Blunt blunders
     into the study.
  2. You balance the decanter on the wine glass. Colonel Blunt takes the key.
  3. You slide the vinegar over to the cheese board. The Vicar tiptoes into the
     gallery.
  4. You strike a match. Lightning! The first flash.
[Step 5 comes next, in the dark before the second flash.]

> The wretched wine glass goes to the kitchen. The Vicar goes to the hall. Flash. The Vicar and Miss Vane go to the candlestick. Flash. The Duchess goes to the study. Flash.
  5. You slide the wine glass over to the bread basket. Colonel Blunt blunders
     into the kitchen.
  6. You slide the vinegar over to the soup tureen. The Vicar tiptoes into the
     hall.
  7. You strike a match. Lightning! The second flash.
  8. You slide the vinegar over to the candlestick. The Vicar tiptoes into the
     study.
  9. You slide the mustard over to the candlestick. Miss Vane slinks into the
     study.
 10. You strike a match. Lightning! The third flash.
 11. You slide the pepper pot over to the candlestick. The Duchess glides into
     the study.
 12. You strike a match. Lightning! The fourth flash.
[Step 13 comes next, in the last spell of darkness, before the lights come on.]

> Move the wine glass to the gravy boat. He takes the grape and drops the decanter.
 13. You slide the wine glass over to the gravy boat. Colonel Blunt blunders
     into the library.
 14. You balance the grape on the wine glass. Colonel Blunt takes the jewel.
 15. You tip the decanter off the wine glass. Colonel Blunt leaves the key.
[Step 16 comes next, in the last spell of darkness, before the lights come on.]

> The Duchess goes to the kitchen, Miss Vane goes to the conservatory and the Vicar goes to the hall. The lights come on.
 16. You slide the pepper pot over to the bread basket. The Duchess glides into
     the kitchen.
 17. You slide the mustard over to the fruit bowl. Miss Vane slinks into the
     conservatory.
 18. You slide the vinegar over to the soup tureen. The Vicar tiptoes into the
     hall.
 19. You light the candles. The lights come on.
Nobody objects. One by one, the guests turn to look at the wine glass.
Colonel Blunt breaks the silence. "Dash it all, yes. It was a horse called
Certainty. I had the mess funds on him, and he's still running."
The ruby rolls across the tablecloth, and comes to rest against your plate.
THE WINE GLASS DID IT.
