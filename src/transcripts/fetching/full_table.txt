# There's room for six things, and the butler lays the table without them.
$ pepper-pot 7

> fetch the toast rack
The butler fetches the toast rack.

> fetch an egg cup
The butler fetches the egg cup.

> fetch the nutcracker
The butler fetches the nutcracker.

> fetch the fork
The butler fetches the fork.

> fetch the decanter
The butler fetches the decanter.

> fetch the silver goblet
The butler bends to your ear. "I couldn't lay my hands on that. Another name,
perhaps?"

> fetch the grape
The butler fetches the grape.

> fetch the teapot
The butler bends to your ear. "There's no more room on the table."

> fetch the silver goblet
The butler bends to your ear. "There's no more room on the table."

> the teapot is the Vicar
The butler bends to your ear. "I didn't quite follow 'the teapot is the vicar'.
You may say 'help'."

> lay the table
The butler finds something to stand for everything else.

> cast
ON THE TABLE
  salt          Colonel Blunt
  pepper pot    the Duchess
  vinegar       the Vicar
  mustard       Miss Vane
  gravy boat    the library
  butter dish   the study
  soup tureen   the hall
  fruit bowl    the conservatory
  cheese board  the gallery
  bread basket  the kitchen
  teaspoon      the key
  olive         the jewel
  sugar lump    -
  napkin ring   -
  toast rack    -
  egg cup       -
  nutcracker    -
  fork          -
  decanter      -
  grape         -
