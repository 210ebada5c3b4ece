# The Pepper Pot Did It

The last chapter of a detective novel, and you give the speech. A ruby was stolen during a blackout.
Read the evidence, cast the things on the dinner table as guests and rooms, and tell the theft step
by step. The guests interrupt whenever you clash with a clue or with the walls of the house. Back up
and retell any part, until somebody confesses.

    stet build
    tmp/main        # a random case
    tmp/main 7      # case 7, which is the same every time

Type a line at a time. `help` lists what you can say. In case 7, this speech

    Cast the salt as the colonel and the gravy boat as the library.
    The salt creeps into the gravy boat.

is acted out as

      1. You slide the salt over to the gravy boat. Colonel Blunt blunders into the
         library.

and then, after `lay the table` has cast everything else, `flash` brings two interruptions,
such as

    The Vicar lifts a timid finger. "Forgive me. You have me in the hall."
      Clue 7. The Vicar: "At the first flash I was alone in the gallery."

Four flashes of lightning divide the blackout into five spells, and in each a guest can get through
one door. Nobody lies. `story`, `back`, `retell` and `go on` let you change your version, and
`check` and `hint` ask the butler.

## What you can say
A line is split into clauses at `, ; . ! :` and at "and", "then" and "while". If any clause isn't
followed, the butler quotes it and none of the line happens. Call a guest, a room or a thing by its
own name or by its item's. Verbs can be in the present or the past.

| To | Say |
|-|-|
| cast | "the salt is the Colonel", either way round, or "cast the salt as the Colonel" |
| move | "the Colonel goes to the study", "enters the study", "goes from the hall into the study", "heads for the study" or "move the salt to the tureen". With no verb, "salt to tureen" or "salt back to the tureen" |
| take | "the Colonel takes the key", or picks up, grabs, steals, gets, pockets or snatches it |
| keep | "the Colonel puts the key in his pocket", or hides, stashes, drops, slips or leaves it "in", "into" or "inside" "his ..." for a man, or "her ..." for a woman, naming no room. A guest who hasn't got the thing takes it |
| leave | "the Colonel drops the key", or puts (down), hides, stashes or leaves it. All that may follow is "down", "there", "behind", "on the floor", "in" a room, or a hiding place that clues use, such as "in the inkwell" |
| change nothing | "the Colonel stays", waits or remains, "is in the study", or "unlocks the cabinet" |
| flash | "flash", "lightning flashes" or "lightning lights up the house". A fifth brings the lights on. "After the flash", "after that flash" and "after the lightning" are one flash too, unless the last step was one |
| go on to a time | "flash 3", "the third flash", "before the fourth flash" or "the lights come on" |

The verbs of going are go, move, walk, creep, slip, sneak, enter, run, return, slide, grope, hurry,
tiptoe, blunder, glide, slink, head, come, cross, dash, rush, dart, stroll, step and wander.

Guests can share a verb, as in "the Vicar and Miss Vane go to the study". A clause with no subject
is about the line's previous guest. "He" and "she" are the last man and woman to have moved, or to
have taken, kept or left a thing, and "it" is the thing last handled in that line. Straight after
taking or leaving, "and" with just a name adds a thing, as in "takes the key and the ruby". A time
needs a clause of its own, with no guest or room in it.

**These aren't followed:** any other verb, such as "looks into"; a denial or a supposition (not,
never, can't, cannot, nobody, neither, nor, if, unless, whether, refuses, pretends); going past or
near a room, or to its door; a count of flashes, "the last flash" or "no flash"; and a clause that
names a spell.

**These words are skipped:**
- Anywhere: the, a, an, next, now, meanwhile, also, so, but, and words that end in -ly.
- Between "the" and a name: one describing word, as in "the wretched salt", and any of big, brass,
  dark, great, Harbottle, heavy, iron, little, old, precious, red, small and stolen.
- In a move with no verb, or between a guest and a verb of going, keeping or leaving: across, again,
  all, alone, along, back, both, down, each, first, herself, himself, just, later, off, on, over,
  please, soon, straight, together, too and up. Before a verb, so are do, have, must, will, still,
  "at once", "at last" and "in the dark". No other word is.
- Words that the game doesn't know: before the guest's name, if there's a verb; on the way to a room
  and after it, as in "creeps like a cat into the study unseen"; after "in his" or "in her"; around
  a flash, as in "lightning splits the sky"; and in casting, taking, staying and unlocking, once the
  guest is named.

## What's proved
These are about the judge and the casting, once your words have been read as steps.
- A step is refused exactly when it's physically impossible, or makes your account disagree with one
  of the case's clues. So any account that's possible and agrees with them all is accepted.
- An objection on the evidence cites at least one clue, and each is a clue of this case that your
  account disagrees with. Nothing that you could have gone on to say would have mended it.
- The judge names a thief exactly when your account has reached the lights coming on and somebody
  takes the jewel in it, and names a guest who does.
- No step that's allowed takes a guest through a wall, moves another guest, or gets the jewel out of
  its cabinet without the key.
- A refused step changes nothing. Backing up keeps just the earlier steps, and the scene as it was.
- An item stands for at most one thing, and a thing has at most one item. Casting changes no other
  item, apart from freeing the one that had the role.

## What's only tested
- The rest of what a step does to the scene. The judge is compared with a separate, plain model
  on every step that could be said, along randomly chosen accounts.
- That every case can be solved, by just one thief. The generator checks the second with a solver
  on every case, and the solver is compared with a search of every account on some cases.
- Reading your sentences. That a guest leaves a thing or goes through a door, and that time passes,
  only when you said so is tested on clauses built from lists of right and wrong pieces. Correct
  accounts of many cases are told in a random mix of the sentences above, and have to win.
- The wording of clues and objections, which impossibility is named, the plan of the house, the
  retelling commands and the hints.
