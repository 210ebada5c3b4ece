# Fetched items are cast, moved and listed.
$ pepper-pot 7

> the decanter is the Colonel
The butler bends to your ear. "I didn't quite follow 'the decanter is the
colonel'. You may say 'help'."

> fetch the wine glass
The butler fetches the wine glass.

> Fetch a Candlestick.
The butler fetches the candlestick.

> the wine glass goes to the study
The butler bends to your ear. "The wine glass doesn't stand for anything yet."

> Cast the wine glass as the Colonel, and the study is the candlestick.
The wine glass is Colonel Blunt.
The candlestick is the study.

> The wine glass creeps into the candlestick.
  1. You slide the wine glass over to the candlestick. Colonel Blunt blunders
     into the study.
[Step 2 comes next, in the dark before the first flash.]

> the wine glass takes the key
The butler bends to your ear. "Nothing on the table stands for the key. Perhaps
'the teaspoon is the key'?"

> cast
ON THE TABLE
  salt          -
  pepper pot    -
  vinegar       -
  mustard       -
  gravy boat    -
  butter dish   -
  soup tureen   -
  fruit bowl    -
  cheese board  -
  bread basket  -
  teaspoon      -
  olive         -
  sugar lump    -
  napkin ring   -
  wine glass    Colonel Blunt
  candlestick   the study
