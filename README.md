# The Pepper Pot Did It

The last chapter of a detective novel, and you give the speech. A ruby was stolen during a blackout.
Read the evidence, cast the things on the dinner table as guests and rooms, and tell the theft step
by step. The guests interrupt whenever you clash with a clue or with the walls of the house. Back up
and retell any part, until somebody confesses.

    stet build
    tmp/main        # a random case
    tmp/main 7      # case 7, which is the same every time

Type a line at a time. `help` lists what you can say. In case 7, this speech

    Cast the salt as the colonel and the gravy boat as the library.
    The salt creeps into the gravy boat.

is acted out as

      1. You slide the salt over to the gravy boat. Colonel Blunt blunders into the
         library.

and then, after `lay the table` has cast everything else, `flash` brings two interruptions,
such as

    The Vicar lifts a timid finger. "Forgive me. You have me in the hall."
      Clue 7. The Vicar: "At the first flash I was alone in the gallery."

Four flashes of lightning divide the blackout into five spells, and in each a guest can get through
one door. Nobody lies. `story`, `back`, `retell` and `go on` let you change your version, and
`check` and `hint` ask the butler.

## What's proved
These are about the judge and the casting, once your words have been read as steps.
- A step is refused exactly when it's physically impossible, or makes your account disagree with one
  of the case's clues. So any account that's possible and agrees with them all is accepted.
- An objection on the evidence cites at least one clue, and each is a clue of this case that your
  account disagrees with. Nothing that you could have gone on to say would have mended it.
- The judge names a thief exactly when your account has reached the lights coming on and somebody
  takes the jewel in it, and names a guest who does.
- No step that's allowed takes a guest through a wall, moves another guest, or gets the jewel out of
  its cabinet without the key.
- A refused step changes nothing. Backing up keeps just the earlier steps, and the scene as it was.
- An item stands for at most one thing, and a thing has at most one item. Casting changes no other
  item, apart from freeing the one that had the role.

## What's only tested
- The rest of what a step does to the scene. The judge is compared with a separate, plain model
  on every step that could be said, along randomly chosen accounts.
- That every case can be solved, by just one thief. The generator checks the second with a solver
  on every case, and the solver is compared with a search of every account on some cases.
- Reading your sentences, the wording of clues and objections, which impossibility is named, the
  plan of the house, the retelling commands and the hints.
