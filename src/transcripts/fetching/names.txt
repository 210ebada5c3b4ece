# The butler turns down names that won't do, but takes one of twelve characters.
$ pepper-pot 7

> fetch
The butler bends to your ear. "I couldn't lay my hands on that. Another name,
perhaps?"

> fetch the
The butler bends to your ear. "I couldn't lay my hands on that. Another name,
perhaps?"

> fetch the silver goblet
The butler bends to your ear. "I couldn't lay my hands on that. Another name,
perhaps?"

> fetch a cup of tea
The butler bends to your ear. "I couldn't lay my hands on that. Another name,
perhaps?"

> fetch 2 forks
The butler bends to your ear. "I couldn't lay my hands on that. Another name,
perhaps?"

> fetch the crystal vase
The butler fetches the crystal vase.

> the crystal vase is Miss Vane
The crystal vase is Miss Vane.

> table

> cast
ON THE TABLE
  salt          -
  pepper pot    -
  vinegar       -
  mustard       -
  gravy boat    -
  butter dish   -
  soup tureen   -
  fruit bowl    -
  cheese board  -
  bread basket  -
  teaspoon      -
  olive         -
  sugar lump    -
  napkin ring   -
  crystal vase  Miss Vane
