# The commands that only look change nothing, and nothing is read after `quit`.
$ pepper-pot 7

> help
CASTING. An item stands for one thing at a time, and can be cast again.
  the salt is the colonel            an item plays a guest, a room, the key or
                                     the jewel
  lay the table                      the butler casts whatever you haven't
  fetch the wine glass               the butler adds your own item, up to six
TELLING. Call things by either name. Join steps with 'and' or commas.
  the salt goes to the gravy boat    whoever you don't move stays put
  the salt takes the teaspoon
  the salt drops the teaspoon
  flash                              ends a spell of darkness
  the lights come on                 ends the story, with any flashes left
RETELLING. Steps that you back up over are set aside, in case you want them.
  story                              your steps so far, with their numbers
  back, back 3, back to 7            back up one step, or three, or to step 7
  go on                              tell the steps that were set aside
  skip, skip all                     forget the next of them, or all of them
  retell 7 salt goes to the tureen   change step 7, and tell the rest again
  strike 7                           drop step 7, and tell the rest again
LOOKING
  evidence                           the house, the rules and the clues
  table                              where you have everyone now
  cast                               what stands for what
  check                              whether your story can still come right
  hint                               a next step, which may give the game away
  quit

> the salt is the Colonel
The salt is Colonel Blunt.

> evidence
THE HOUSE, as it was when the lights failed. A gap in a wall is a door.
+-------------------------+-------------------------+-------------------------+
| HALL                    | STUDY                   | KITCHEN                 |
| Vicar                     * key                     Colonel (salt)          |
|                         |                         | Miss Vane               |
+---------       ---------+---------       ---------+---------       ---------+
| GALLERY                 | CONSERVATORY            | LIBRARY                 |
|                         | Duchess                   * cabinet, with the     |
|                         |                         |   jewel                 |
+-------------------------+-------------------------+-------------------------+
THE DARK
   - Lightning flashed four times, and then the lights came on. That makes five
     spells of darkness.
   - In one spell, a guest could grope through one door, or stay put.
   - It took no time to pick a thing up or to leave it, before a move or after
     it.
   - The cabinet opened only for someone who was carrying the key.
   - Nobody here lies. The thief only leaves things out.
THE CLUES
  1. The jewel is in none of the rooms, so somebody at this table still has it.
  2. The key was found afterwards in the library, on the floor.
  3. The marks of just one pair of gloves show that the thief alone touched the
     key and the jewel.
  4. Miss Vane dropped a hatpin in the conservatory at some point in the dark.
  5. A rug was rucked up in the dark, by somebody going from the study into the
     conservatory.
  6. The Duchess: "At the first flash I was in the conservatory, and could see
     that the key wasn't lying in the study."
  7. The Vicar: "At the first flash I was alone in the gallery."
  8. Miss Vane: "At the second flash I was in the kitchen with Colonel Blunt."
  9. The Vicar: "At the third flash I was in the study with Miss Vane."
 10. Colonel Blunt: "At the fourth flash I was in the kitchen, and glimpsed a
     woman in the study."
 11. Colonel Blunt: "When the lights came on I was in the library, and saw that
     the cabinet was empty."
 12. The Duchess: "When the lights came on I was in the kitchen, and glimpsed a
     man in the library."
 13. Miss Vane: "When the lights came on I was in the conservatory, and could
     see that nobody was in the study."

> look
+-------------------------+-------------------------+-------------------------+
| HALL                    | STUDY                   | KITCHEN                 |
| Vicar                     * key                     Colonel (salt)          |
|                         |                         | Miss Vane               |
+---------       ---------+---------       ---------+---------       ---------+
| GALLERY                 | CONSERVATORY            | LIBRARY                 |
|                         | Duchess                   * cabinet, with the     |
|                         |                         |   jewel                 |
+-------------------------+-------------------------+-------------------------+

> items
ON THE TABLE
  salt          Colonel Blunt
  pepper pot    -
  vinegar       -
  mustard       -
  gravy boat    -
  butter dish   -
  soup tureen   -
  fruit bowl    -
  cheese board  -
  bread basket  -
  teaspoon      -
  olive         -
  sugar lump    -
  napkin ring   -

> quit
You sit down. Somebody at the table breathes out.

> lay the table
