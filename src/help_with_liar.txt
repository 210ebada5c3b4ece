THE LIE. With --liar, one of the thief's statements is false in some part. Its
teller objects with it like any guest, until you call it.
  clue 10 is a lie                   a step like any other, which takes no time
                                     and needs an item for the one who said it

Call it before the flash or the lights that it speaks of. Your story then has
to make it false, and nobody but the liar may pick anything up. Only one call
can stand, so go 'back', 'retell' or 'strike' to change it. Nobody confesses
without it. 'check' and 'hint' allow for a call that you've yet to make.
