CASTING. An item stands for one thing at a time, and can be cast again.
  the salt is the colonel            an item plays a guest, a room, the key or
                                     the jewel
  lay the table                      the butler casts whatever you haven't

TELLING. Call things by either name. Join steps with 'and' or commas.
  the salt goes to the gravy boat    whoever you don't move stays put
  the salt takes the teaspoon
  the salt drops the teaspoon
  flash                              ends a spell of darkness
  the lights come on                 ends the story, with any flashes left

LOOKING
  evidence                           the house, the rules and the clues
  table                              where you have everyone now
  cast                               what stands for what
  quit
