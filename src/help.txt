CASTING. An item stands for one thing at a time, and can be cast again.
  the salt is the colonel            an item plays a guest, a room, the key or
                                     the jewel
  lay the table                      the butler casts whatever you haven't
  fetch the wine glass               the butler adds your own item, up to six

TELLING. Call things by either name. Join steps with 'and' or commas.
  the salt goes to the gravy boat    whoever you don't move stays put
  the salt takes the teaspoon
  the salt drops the teaspoon
  flash                              ends a spell of darkness
  the lights come on                 ends the story, with any flashes left

RETELLING. Steps that you back up over are set aside, in case you want them.
  story                              your steps so far, with their numbers
  back, back 3, back to 7            back up one step, or three, or to step 7
  go on                              tell the steps that were set aside
  skip, skip all                     forget the next of them, or all of them
  retell 7 salt goes to the tureen   change step 7, and tell the rest again
  strike 7                           drop step 7, and tell the rest again

LOOKING
  evidence                           the house, the rules and the clues
  table                              where you have everyone now
  cast                               what stands for what
  check                              whether your story can still come right
  hint                               a next step, which may give the game away
  quit
