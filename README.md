# The Pepper Pot Did It

This is a game for anyone who has reached the last chapter of a detective novel and wanted to give
the speech. A ruby was stolen during a blackout, and the four suspects are at dinner with you. You
read the evidence, let the things on the table stand for guests and rooms, and tell the theft step
by step in plain English. The guests interrupt whenever your story clashes with a clue, or with the
walls of the house. You can back up and retell any part of it. When your story explains every clue,
the thief confesses.

## How to play
The game runs in a terminal. Build it once, and then start a case:

    stet build
    tmp/main           # a random case
    tmp/main 7         # case 7, which is the same every time
    tmp/main --liar    # a case in which the thief lies, with or without a number

1. **Read the evidence.** Four flashes of lightning divide the blackout into five spells, and in
   each spell a guest can get through one door. Nobody lies, though the thief leaves things out.
2. **Cast the table.** Say "the salt is the Colonel", or have the butler `lay the table`. A step
   needs an item for each guest, room or thing that it names. An item stands for one thing at a
   time, so casting it again takes its old role away.
3. **Tell the story,** a line at a time. Say who goes where, and who takes or drops the key or the
   ruby. Say "flash" to end a spell. A guest whom you don't move stays put.
4. **Finish with "the lights come on".** Any story that fits the evidence wins.

You can type these commands at any time:

| Type | To |
|-|-|
| `help` | list what you can say |
| `evidence`, `table`, `cast` | see the clues again, where you have everyone, or what stands for what |
| `story` | list your steps so far, with their numbers |
| `back`, `back to 7` | back up, and set those steps aside |
| `go on`, `skip` | tell the steps that were set aside, or forget the next of them |
| `retell 7 ...`, `strike 7` | change or drop a step, and tell the rest again |
| `check`, `hint` | ask the butler whether your story can still come right, or for a next step |
| `quit` | leave the table |

## A whole game
This is case 7, from start to finish. You type what follows each `>`, and the game prints the rest.
Run `stet build`, and then:

```console
$ tmp/main 7
THE PEPPER POT DID IT: case 7

Last night, in the storm, the lights failed at Harbottle Court. When they came
on again, the Harbottle ruby was gone from its cabinet. Tonight the four guests
are at dinner, and you, the celebrated detective, have been over your notes.

THE HOUSE, as it was when the lights failed. A gap in a wall is a door.
+-------------------------+-------------------------+-------------------------+
| HALL                    | STUDY                   | KITCHEN                 |
| Vicar                     * key                     Colonel                 |
|                         |                         | Miss Vane               |
+---------       ---------+---------       ---------+---------       ---------+
| GALLERY                 | CONSERVATORY            | LIBRARY                 |
|                         | Duchess                   * cabinet, with the     |
|                         |                         |   jewel                 |
+-------------------------+-------------------------+-------------------------+

THE DARK
   - Lightning flashed four times, and then the lights came on. That makes five
     spells of darkness.
   - In one spell, a guest could grope through one door, or stay put.
   - It took no time to pick a thing up or to leave it, before a move or after
     it.
   - The cabinet opened only for someone who was carrying the key.
   - Nobody here lies. The thief only leaves things out.

THE CLUES
  1. The jewel is in none of the rooms, so somebody at this table still has it.
  2. The key was found afterwards in the library, on the floor.
  3. The marks of just one pair of gloves show that the thief alone touched the
     key and the jewel.
  4. Miss Vane dropped a hatpin in the conservatory at some point in the dark.
  5. A rug was rucked up in the dark, by somebody going from the study into the
     conservatory.
  6. The Duchess: "At the first flash I was in the conservatory, and could see
     that the key wasn't lying in the study."
  7. The Vicar: "At the first flash I was alone in the gallery."
  8. Miss Vane: "At the second flash I was in the kitchen with Colonel Blunt."
  9. The Vicar: "At the third flash I was in the study with Miss Vane."
 10. Colonel Blunt: "At the fourth flash I was in the kitchen, and glimpsed a
     woman in the study."
 11. Colonel Blunt: "When the lights came on I was in the library, and saw that
     the cabinet was empty."
 12. The Duchess: "When the lights came on I was in the kitchen, and glimpsed a
     man in the library."
 13. Miss Vane: "When the lights came on I was in the conservatory, and could
     see that nobody was in the study."

You rise, and tap your glass. Within reach are the salt, pepper pot, vinegar,
mustard, gravy boat, butter dish, soup tureen, fruit bowl, cheese board, bread
basket, teaspoon, olive, sugar lump and napkin ring.

Begin with, say, 'the salt is the colonel and the gravy boat is the library',
or have the butler 'lay the table'. Then tell them who went where, and say
'flash' for the lightning. 'help' has the rest.
```

Choose two parts yourself, and let the butler cast the others.

```console
> Cast the salt as the Colonel and the gravy boat as the library.
The salt is Colonel Blunt.
The gravy boat is the library.

> lay the table
The butler finds something to stand for everything else.

+-------------------------+-------------------------+-------------------------+
| HALL                    | STUDY                   | KITCHEN                 |
| (soup tureen)             (butter dish)             (bread basket)          |
| Vicar (vinegar)           * key (teaspoon)          Colonel (salt)          |
|                         |                         | Miss Vane (mustard)     |
+---------       ---------+---------       ---------+---------       ---------+
| GALLERY                 | CONSERVATORY            | LIBRARY                 |
| (cheese board)          | (fruit bowl)              (gravy boat)            |
|                         | Duchess (pepper pot)      * cabinet, with the     |
|                         |                         |   jewel (olive)         |
+-------------------------+-------------------------+-------------------------+
```

By clue 6, the key was gone from the study at the first flash, and the Colonel is next door to it.
You can call anything by its own name or by its item's. If you forget somebody, they'll tell you.

```console
> The salt goes to the butter dish and takes the teaspoon.
  1. You slide the salt over to the butter dish. Colonel Blunt blunders into
     the study.
  2. You balance the teaspoon on the salt. Colonel Blunt takes the key.

[Step 3 comes next, in the dark before the first flash.]

> Flash.
     You strike a match, but...

The Vicar looks pained. "Oh dear, no. You have me in the hall."
  Clue 7. The Vicar: "At the first flash I was alone in the gallery."

You take that step back. Say what's missing, or go 'back', or 'retell' a step.

[Step 3 comes next, in the dark before the first flash.]
```

Put the Vicar where he says that he was, and then follow clues 8 to 10 through the other flashes.

```console
> The Vicar goes to the gallery. Flash.
  3. You slide the vinegar over to the cheese board. The Vicar tiptoes into the
     gallery.
  4. You strike a match. Lightning! The first flash.

+-------------------------+-------------------------+-------------------------+
| HALL                    | STUDY                   | KITCHEN                 |
| (soup tureen)             (butter dish)             (bread basket)          |
|                           Colonel (salt)            Miss Vane (mustard)     |
|                         | has key (teaspoon)      |                         |
+---------       ---------+---------       ---------+---------       ---------+
| GALLERY                 | CONSERVATORY            | LIBRARY                 |
| (cheese board)          | (fruit bowl)              (gravy boat)            |
| Vicar (vinegar)         | Duchess (pepper pot)      * cabinet, with the     |
|                         |                         |   jewel (olive)         |
+-------------------------+-------------------------+-------------------------+

[Step 5 comes next, in the dark before the second flash.]

> The Colonel goes to the kitchen. The Vicar goes to the hall. Flash. The Vicar and Miss Vane go to the study. Flash. The Duchess goes to the study. Flash.
  5. You slide the salt over to the bread basket. Colonel Blunt blunders into
     the kitchen.
  6. You slide the vinegar over to the soup tureen. The Vicar tiptoes into the
     hall.
  7. You strike a match. Lightning! The second flash.
  8. You slide the vinegar over to the butter dish. The Vicar tiptoes into the
     study.
  9. You slide the mustard over to the butter dish. Miss Vane slinks into the
     study.
 10. You strike a match. Lightning! The third flash.
 11. You slide the pepper pot over to the butter dish. The Duchess glides into
     the study.
 12. You strike a match. Lightning! The fourth flash.

+-------------------------+-------------------------+-------------------------+
| HALL                    | STUDY                   | KITCHEN                 |
| (soup tureen)             (butter dish)             (bread basket)          |
|                           Duchess (pepper pot)      Colonel (salt)          |
|                           Vicar (vinegar)           has key (teaspoon)      |
|                         | Miss Vane (mustard)     |                         |
+---------       ---------+---------       ---------+---------       ---------+
| GALLERY                 | CONSERVATORY            | LIBRARY                 |
| (cheese board)          | (fruit bowl)              (gravy boat)            |
|                         |                           * cabinet, with the     |
|                         |                         |   jewel (olive)         |
+-------------------------+-------------------------+-------------------------+

[Step 13 comes next, in the last spell of darkness, before the lights come on.]
```

In the last spell the Colonel can reach the cabinet, and the others have the rug, the hatpin and
their own statements to explain.

```console
> The Colonel goes to the library, takes the ruby and drops the key.
 13. You slide the salt over to the gravy boat. Colonel Blunt blunders into the
     library.
 14. You balance the olive on the salt. Colonel Blunt takes the jewel.
 15. You tip the teaspoon off the salt. Colonel Blunt leaves the key.

[Step 16 comes next, in the last spell of darkness, before the lights come on.]

> The Duchess goes to the kitchen, Miss Vane goes to the conservatory and the Vicar goes to the hall.
 16. You slide the pepper pot over to the bread basket. The Duchess glides into
     the kitchen.
 17. You slide the mustard over to the fruit bowl. Miss Vane slinks into the
     conservatory.
 18. You slide the vinegar over to the soup tureen. The Vicar tiptoes into the
     hall.

[Step 19 comes next, in the last spell of darkness, before the lights come on.]

> The lights come on.
 19. You light the candles. The lights come on.

+-------------------------+-------------------------+-------------------------+
| HALL                    | STUDY                   | KITCHEN                 |
| (soup tureen)             (butter dish)             (bread basket)          |
| Vicar (vinegar)         |                         | Duchess (pepper pot)    |
+---------       ---------+---------       ---------+---------       ---------+
| GALLERY                 | CONSERVATORY            | LIBRARY                 |
| (cheese board)          | (fruit bowl)              (gravy boat)            |
|                         | Miss Vane (mustard)       Colonel (salt)          |
|                         |                           has jewel (olive)       |
|                         |                           * key (teaspoon)        |
|                         |                         | * cabinet, empty        |
+-------------------------+-------------------------+-------------------------+

Nobody objects. One by one, the guests turn to look at the salt.

Colonel Blunt breaks the silence. "Dash it all, yes. It was a horse called
Certainty. I had the mess funds on him, and he's still running."

The ruby rolls across the tablecloth, and comes to rest against your plate.

THE SALT DID IT.
```

## Catching the thief in a lie
With `--liar`, one of the thief's two statements is a lie, which means that some part of it is
false. It's worded and placed like any other, and only shows beside what the other guests say. Its
teller objects with it like an honest guest, until you call it by saying "clue 10 is a lie". A
number always gives the same case, which isn't that number's honest one.

`--liar 0` is for practice. It's case 7 with clue 10 changed, and this is how it goes:

    lay the table
    The Colonel goes to the study and takes the key. The Vicar goes to the gallery. Flash.
    The Colonel goes to the kitchen. The Vicar goes to the hall. Flash.
    The Vicar and Miss Vane go to the study. Flash.
    The Duchess goes to the study. Flash.

The Duchess has to be in the kitchen when the lights come on, by clue 12, so you've brought her next
door to it. But the Colonel won't have that fourth flash:

    Colonel Blunt snorts. "Rot! You have me in the kitchen."
      Clue 10. Colonel Blunt: "At the fourth flash I was in the conservatory with
               the Duchess."

The conservatory has no door to the kitchen, so he and the Duchess can't both be right. Say so, and
he confesses:

    Clue 10 is a lie! Flash.
    He goes to the library, takes the ruby and drops the key.
    The Duchess goes to the kitchen, Miss Vane goes to the conservatory and the Vicar goes to the hall.
    The lights come on.

## Using what's really on your table
Say `fetch the wine glass`, on a line of its own. From then on it's an item like the fourteen, and
can end the game as THE WINE GLASS DID IT. Call it by its whole name: "the glass" won't do, so a
port glass can have a part too. The butler fetches up to six things, and never chooses one for a
role. Fetching isn't a step, and backing up doesn't undo it.

## What's proved, and what's only tested
The judge, which allows or refuses each step of your story, is proved to be fair. Reading your
words, turning them into the right steps and wording the replies are only tested. So everything
that's proved is about what the game took you to say, and it can mishear you, as [Limits](#limits)
says. `stet prove --thorough` runs the proofs, and `stet test --thorough --scripts` runs the tests.

**These are proved.** The judge is held to the rules in src/fairness.stet, which call none of its
functions.
- The judge refuses a step exactly when it's physically impossible, or makes your account disagree
  with a clue. So it accepts any account that's possible and agrees with every clue. If you call a
  statement a lie, agreeing with it means calling it in time, and making it false.
- Its reason for an impossible step is true. When it objects on the evidence, it cites every clue
  that your account disagrees with and no other, and no later step could have put things right.
- It names a thief exactly when the lights have come on and somebody has taken the jewel in your
  account, and the thief is a guest who took it. Given the clues that the jewel is gone and about
  the gloves, every finished account has a thief, and nobody else picked anything up.
- In a case with a liar, it only names the guest whose statement you called. By then your account
  has that statement false, and every other one true.
- Nobody walks through a wall, goes through two doors in one spell, or gets the jewel out of its
  cabinet without the key. A step moves just its own guest or thing, or passes one flash. A refused
  step leaves the story and the house as they were.
- Time passing moves nothing. If it's allowed, "flash" passes one flash and "flash 3" arrives at the
  third. A deed passes no time, and adds no step for anyone but its own guests. A call adds just
  itself, and is refused in a case without a liar. Casting, staying and unlocking add no step.
- Walking about the room that a guest is in, or keeping a thing that they have, is never put to the
  judge. Opening the cabinet is refused for a guest who isn't there with the key, and using a hiding
  place for one who isn't in its room.
- Backing up keeps just the earlier steps, and puts the house back as it was. `back` and `go on`
  lose no step, and `skip` only drops steps from the front of those set aside. `retell` and `strike`
  keep the earlier steps told, and the later ones in order. `strike` drops just the one step.
- An item stands for at most one thing, and a thing has at most one item. Casting changes no other
  item, apart from freeing the one that had the role.
- Fetching changes neither the story, the steps set aside, whom "he" and "she" mean, nor any item's
  role. A name that the butler can use is added, after the other items, exactly when it's new and
  he's fetched fewer than six. `lay the table` leaves fetched items alone.

**These are checked each time that a case is dealt.**
- The case can be won. The judge has to accept a whole account of it with a thief, or the program
  panics. slow/every_case.sh deals all 99,999 random cases of each kind, and allows two seconds for
  one with a liar.
- It has just one possible thief. With a liar, no other call can win, no account believes everybody,
  and the thief's statements don't give the lie away. A solver checks these, and the solver is only
  tested, against a search of every account on some cases. The practice case is tested instead.

**These are only tested.**
- Reading your words is tested on clauses built from right and wrong pieces. That covers whether a
  clause is followed, the step, room and thing that it comes to, whom "he" and "she" mean, how much
  time passes, and whether it uses a pocket, a hiding place or the cabinet. Correct accounts of many
  cases are told in a random mix of the wordings below, and have to win.
- You're shown all that the judge holds, and what a guest says about your story is true. Tests read
  the printed page back, and compare it with a plain model of the rules.
- Random runs of commands are compared with a model, for which step a number means, how many steps
  `skip` drops, where `go on` and `retell` stop, and that a refused `retell` changes no step.
- The butler's own part is tested: which names he'll fetch, which steps he stops before they reach
  the judge, and his `check` and `hint`. So is that a fetched item can play any part.
- A lie looks like any other statement, and a game reaches its confession. The whole game above, and
  those in src/transcripts, are played and have to match word for word.

The rest of this page is for looking things up.

## What you can say
A line is split into clauses at `, ; . ! : ?` and at "and", "then" and "while". If any clause isn't
followed, the butler quotes it and none of the line happens. Call a guest, a room or a thing by its
own name or by its item's. Verbs can be in the present or the past.

| To | Say |
|-|-|
| cast | "the salt is the Colonel", either way round, or "cast the salt as the Colonel" |
| move | "the Colonel goes to the study", "enters the study", "goes from the hall into the study", "heads for the study" or "move the salt to the tureen". With no verb, "salt to tureen" or "salt back to the tureen" |
| take | "the Colonel takes the key", or picks up, grabs, steals, gets or snatches it. He may stoop, bend, kneel, reach, pause, stop or manage to |
| keep | "the Colonel pockets the key" or "puts the key in his pocket", or hides, stashes, drops, slips or leaves it "in", "into" or "inside" "his ..." for a man, or "her ..." for a woman, naming no room. Or he takes it just "out", or "from" or "out of" such a place. A guest who hasn't got the thing takes it |
| leave | "the Colonel drops the key", or puts (down), hides, stashes or leaves it. All that may follow is "down", "there", "behind", "on the floor", "in" a room, or a hiding place that clues use, such as "in the inkwell" |
| change nothing | "the Colonel stays", waits or remains, or "is in the study". Or he crosses the room that he's in, or goes across, along, down, up, through or in it. Said of another room, those are moves |
| unlock | "the Colonel unlocks the cabinet", or opens it by name. He has to be in its room, with the key. It's never a step, and opening anything else, or just "it", isn't checked |
| call a lie | "clue 10 is a lie", with the number in digits. Only "no doubt" and the words that are skipped anywhere may be added |
| flash | "flash", "lightning flashes" or "lightning lights up the house". A fifth brings the lights on. "After", "during", "in" or "at" "the flash", "that flash" or "the lightning", and "the flash fades", are one flash too, unless the last step was one |
| go on to a time | "flash 3", "the third flash", "before the fourth flash", "by the fourth flash" or "the lights come on". A "by" or "before" that comes afterwards, as in "the first flash goes by", holds nothing back |

The verbs of going are go, move, walk, creep, slip, sneak, enter, run, return, slide, grope, hurry,
tiptoe, blunder, glide, slink, head, come, cross, dash, rush, dart, stroll, step and wander.

A hiding place counts as naming the room that clues put it in, so a guest has to be in the kitchen
to hide a thing in the flour bin, or to take one from it. The floor is in every room.

Guests can share a verb, if "and" comes before the last of them, as in "the Vicar and Miss Vane go
to the study". A clause with no subject is about the line's previous guest. "He" and "she" are the
last man and woman that a clause was about, even one that drew an objection. Among guests who share
a verb, they mean whom they meant before the first was named. Straight after an opening "move" or
"slide", "him" and "her" mean what "he" and "she" would. "It" is the thing last handled in that
line. Straight after taking or leaving, "and" with just a thing's name adds it, as in "takes the key
and the ruby". A time needs a clause of its own, with no guest or room in it. Clauses happen in the
order that you say them, so put "after the flash" first.

**These aren't followed:**
- Any other verb, such as "looks into".
- Two deeds in a clause, as in "takes the key but drops it" or "opens the cabinet to pick up the
  ruby", or a time and a deed, as in "in a flash picks it up". "To wait" and "to open the cabinet"
  only say why, and aren't deeds, so "goes to the library to open the cabinet" is just the move.
- A clause that ends in "?". A command such as `hint?` is still obeyed.
- A denial or a supposition: no, not, none, never, can't and its like, cannot, nobody, neither, nor,
  if, unless, whether, refuses, pretends, nearly, hardly, scarcely, barely or doubt. "No doubt"
  isn't one.
- A guest who's only a landmark, as in "all but the Duchess" or "the man behind the Duchess".
- Half of a name, such as "pot" or "bowl" by itself.
- A clause that begins with "move" or "slide" and names no guest, if it has an unknown word before
  its room, as in "move the Duches to the study".
- An item and a role that aren't said to be the same, as in "the salt is entering the library".
- Going past or near a room, or to its door.
- A taking that may not come off, as in "tries to take" or "might take", or that isn't of the thing,
  as in "gets rid of the key".
- A count of flashes, "the last flash", a flash that's only spoken of, as in "afraid of the
  lightning", or a clause that names a spell.
- A "by" ahead of a numbered flash or the lights that doesn't open its clause, as in "lit by the
  first flash". Words that are skipped anywhere may come before it.
- A time that begins with "after", "following" or "before", if it ends a sentence that has a deed
  or a call earlier in it, as in "the Duchess goes to the library, after the first flash". Skipped
  words ahead of it, as in "just after", make no difference. A sentence ends at `. ! ;` or the end
  of the line.

**These words are skipped:**
- Anywhere: the, a, an, next, now, by now, meanwhile, also, so, but, and words that end in -ly. The
  exceptions are the denials, nouns that can be fetched such as "jelly", "next to", and a "but" such
  as that of "anywhere but".
- Between "the" and a name: one describing word, as in "the wretched salt", and any of big, brass,
  dark, great, Harbottle, heavy, iron, little, old, precious, red, small and stolen.
- In a move with no verb, or between a guest and a verb of going, keeping or leaving: across, again,
  all, alone, along, back, both, down, each, first, herself, himself, just, later, off, on, over,
  please, soon, straight, together, too and up. Before a verb, so are do, have, must, will, still,
  "at once", "at last" and "in the dark". No other word is.
- Words that the game doesn't know: before the guest's name, if there's a verb; on the way to a room
  and after it, as in "creeps like a cat into the study unseen"; after "in his" or "in her"; around
  a flash, as in "lightning splits the sky"; in casting, except between "is" and the second name;
  and in taking, staying and unlocking, once the guest is named. The exceptions are listed above.

## The rules for calling a lie
A call is a step, which takes no time and moves nothing. It's about the guest who made the
statement, so it needs their item, and "he" or "she" then means them. `story`, `back`, `go on`,
`skip`, `retell` and `strike` treat it like any other step. The guests object if
- you call a statement after its flash, or your story has it true at its flash or the lights
- you call a second statement
- you call one guest a liar and have another pick something up, in either order
- the lights come on and you've made no call.

The butler stops a call, and the rest of its line, if nobody lies in the case, if the number isn't a
statement's, or if you've made that call already. `check` and `hint` allow for a call that you've
yet to make, and send you back to a wrong one. `hint` keeps the call back until its flash, or the
lights, would be next.

## Names that the butler will fetch
A name is one or two words of the letters a to z, and twelve characters at most, counting the space.
Say it with "the", "a", "an" or none of them. To leave the game its own words, he turns down
- a name that means something already: one that he's fetched, one of the fourteen, or another way to
  say one of those, such as "napkin", "salt cellar", "sugar bowl" or "green olive"
- a name with a word that the game reads: a guest, a room, a thing or a hiding place, a verb, a
  denial, a word for a time or a count, or a small word such as "to", "my" or "can". That covers
  the words that "What you can say" gives a use, and their like, so there's no "ruby port", "lemon
  drop", "tea lights" or "book". Nor can a name have "fetch", "retell", "strike" or "undo" in it
- a word in -ly, other than belly, butterfly, doily, holly, jelly, lily and lolly.

A name of two words may still share one with the fourteen, as "butter knife", "soup spoon" and
"salad bowl" do. It may also begin with one of the describing words that are listed above, as in
"red wine", or end in "stand".

A fetched name always means its item, and is never skipped. With a wine glass and a glass, "the wine
glass" is the first of them. With a glass, "the glass cabinet" names it too.

## Limits
The game can still mishear you.
- **A skipped word can change what you meant.** "The Colonel supposedly drops the key" and "I deny
  the Colonel went to the study" are acted out, as is a question with no "?", or a "shant" with no
  apostrophe. "Drops the key in his haste" and "slips it into his friend the Vicar's pocket" keep
  it. A second deed is lost if its verb is unknown, as in "opens the cabinet to remove the ruby".
- **Things happen in the order that you say them.** In "the Duchess goes to the library, at the
  first flash" she goes before it, and "before he drops the key, he takes the ruby" drops it first.
  What's said after the lights come on is ignored.
- **Some words pass a flash that you didn't mean:** "after that lightning flash", "the flash is
  over", "afraid of lightning", "until the next flash" and "in a split second lightning flashes".
  After the first flash, "the lights are still out" is a moment that has passed.
- **Some places are misread.** "Walks past the door to the study" goes in, and "stays out of the
  study" is staying in it. "Opens the doors to the cabinet", "throws the cabinet open" and taking a
  thing "from the cabinet" or "from the suit of armor", in that spelling, aren't checked. Any hiding
  place will do, if it's in the right room.
- **The wrong guest can act.** A name by itself, even of someone who's spoken to, joins the next
  verb. After a pair of guests, a clause with no subject is about just the last. "He" in a `retell`
  goes by the steps before that one. "The cheese grater" means the cheese board. "Moves her to the
  study" moves the last guest, though "move her to the study" moves the last woman.
- A `retell` whose words make no step strikes the old one. "The fifth flash" and "the Colonel and
  Miss Vane are in the kitchen" aren't followed.
