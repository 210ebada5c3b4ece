# The Pepper Pot Did It

The last chapter of a detective novel, and you give the speech. A ruby was stolen during a blackout.
Read the evidence, cast the things on the dinner table as guests and rooms, and tell the theft step
by step. The guests interrupt whenever you clash with a clue or with the walls of the house. Back up
and retell any part, until somebody confesses.

    stet build
    tmp/main           # a random case
    tmp/main 7         # case 7, which is the same every time
    tmp/main --liar    # a case in which the thief lies, with or without a number

Type a line at a time. `help` lists what you can say. In case 7, this speech

    Cast the salt as the colonel and the gravy boat as the library.
    The salt creeps into the gravy boat.

is acted out as

      1. You slide the salt over to the gravy boat. Colonel Blunt blunders into the
         library.

and then, after `lay the table` has cast everything else, `flash` brings two interruptions,
such as

    The Vicar lifts a timid finger. "Forgive me. You have me in the hall."
      Clue 7. The Vicar: "At the first flash I was alone in the gallery."

Four flashes of lightning divide the blackout into five spells, and in each a guest can get through
one door. Without `--liar`, nobody lies. `story`, `back`, `retell` and `go on` let you change your
version, and `check` and `hint` ask the butler.

## Using what's really on your table
Say `fetch the wine glass`, on a line of its own, with "the", "a", "an" or none of them. From then
on it's an item like the fourteen, and can end the game as THE WINE GLASS DID IT. Call it by its
whole name: "the glass" won't do, so a port glass can have a part too. The butler fetches up to six
things, and never chooses one for a role. Fetching isn't a step, and backing up doesn't undo it.

**Which names he takes.** A name is one or two words of the letters a to z, and twelve characters at
most, counting the space. So that everything else can still be said, he turns down
- a name that means something already: one that he's fetched, one of the fourteen, or another way to
  say one of those, such as "napkin", "salt cellar", "sugar bowl" or "green olive"
- a name with a word that the game reads: a guest, a room, a thing or a hiding place, a verb, a
  denial, a word for a time or a count, or a small word such as "to", "my" or "can". That covers
  the words that "What you can say" gives a use, and their like, so there's no "ruby port", "lemon
  drop", "tea lights" or "book". Nor can a name have "fetch", "retell", "strike" or "undo" in it
- a word in -ly, other than belly, butterfly, doily, holly, jelly, lily and lolly.

A name of two words may still share one with the fourteen, as "butter knife", "soup spoon" and
"salad bowl" do. It may also begin with one of the describing words that are listed below, as in
"red wine", or end in "stand".

A fetched name always means its item, and is never skipped. With a wine glass and a glass, "the wine
glass" is the first of them. With a glass, "the glass cabinet" names it too.

## Catching the thief in a lie
With `--liar`, one of the thief's two statements is a lie, which means that some part of it is
false. It looks like any other, and only shows beside what the other guests say. A number always
gives the same case, which isn't that number's honest one.

Its teller objects with it like an honest guest, until you call it by saying "clue 10 is a lie".
That's a step, which takes no time and moves nothing. It's about the guest who made the statement,
so it needs their item, and "he" or "she" then means them. `story`, `back`, `go on`, `skip`,
`retell` and `strike` treat it like any other step. The guests object if
- you call a statement after its flash, or your story has it true at its flash or the lights
- you call a second statement
- you call one guest a liar and have another pick something up, in either order
- the lights come on and you've made no call.

The butler stops a call, and the rest of its line, if nobody lies in the case, if the number isn't a
statement's, or if you've made that call already. `check` and `hint` allow for a call that you've
yet to make, and send you back to a wrong one. `hint` keeps the call back until its flash, or the
lights, would be next.

`--liar 0` is for practice. It's case 7 with clue 10 changed, and this is how it goes:

    lay the table
    The Colonel goes to the study and takes the key. The Vicar goes to the gallery. Flash.
    The Colonel goes to the kitchen. The Vicar goes to the hall. Flash.
    The Vicar and Miss Vane go to the study. Flash.
    The Duchess goes to the study. Flash.

The Duchess has to be in the kitchen when the lights come on, by clue 12, so you've brought her next
door to it. But the Colonel won't have that fourth flash:

    Colonel Blunt snorts. "Rot! You have me in the kitchen."
      Clue 10. Colonel Blunt: "At the fourth flash I was in the conservatory with
               the Duchess."

The conservatory has no door to the kitchen, so he and the Duchess can't both be right. Say so, and
he confesses:

    Clue 10 is a lie! Flash.
    He goes to the library, takes the ruby and drops the key.
    The Duchess goes to the kitchen, Miss Vane goes to the conservatory and the Vicar goes to the hall.
    The lights come on.

## What you can say
A line is split into clauses at `, ; . ! : ?` and at "and", "then" and "while". If any clause isn't
followed, the butler quotes it and none of the line happens. Call a guest, a room or a thing by its
own name or by its item's. Verbs can be in the present or the past.

| To | Say |
|-|-|
| cast | "the salt is the Colonel", either way round, or "cast the salt as the Colonel" |
| move | "the Colonel goes to the study", "enters the study", "goes from the hall into the study", "heads for the study" or "move the salt to the tureen". With no verb, "salt to tureen" or "salt back to the tureen" |
| take | "the Colonel takes the key", or picks up, grabs, steals, gets or snatches it. He may stoop, bend, kneel, reach, pause, stop or manage to |
| keep | "the Colonel pockets the key" or "puts the key in his pocket", or hides, stashes, drops, slips or leaves it "in", "into" or "inside" "his ..." for a man, or "her ..." for a woman, naming no room. Or he takes it just "out", or "from" or "out of" such a place. A guest who hasn't got the thing takes it |
| leave | "the Colonel drops the key", or puts (down), hides, stashes or leaves it. All that may follow is "down", "there", "behind", "on the floor", "in" a room, or a hiding place that clues use, such as "in the inkwell" |
| change nothing | "the Colonel stays", waits or remains, or "is in the study". Or he crosses the room that he's in, or goes across, along, down, up, through or in it. Said of another room, those are moves |
| unlock | "the Colonel unlocks the cabinet", or opens it by name. He has to be in its room, with the key. It's never a step, and opening anything else, or just "it", isn't checked |
| call a lie | "clue 10 is a lie", with the number in digits. Only "no doubt" and the words that are skipped anywhere may be added |
| flash | "flash", "lightning flashes" or "lightning lights up the house". A fifth brings the lights on. "After", "during", "in" or "at" "the flash", "that flash" or "the lightning", and "the flash fades", are one flash too, unless the last step was one |
| go on to a time | "flash 3", "the third flash", "before the fourth flash", "by the fourth flash" or "the lights come on". A "by" or "before" that comes afterwards, as in "the first flash goes by", holds nothing back |

The verbs of going are go, move, walk, creep, slip, sneak, enter, run, return, slide, grope, hurry,
tiptoe, blunder, glide, slink, head, come, cross, dash, rush, dart, stroll, step and wander.

A hiding place counts as naming the room that clues put it in, so a guest has to be in the kitchen
to hide a thing in the flour bin, or to take one from it. The floor is in every room.

Guests can share a verb, if "and" comes before the last of them, as in "the Vicar and Miss Vane go
to the study". A clause with no subject is about the line's previous guest. "He" and "she" are the
last man and woman that a clause was about, even one that drew an objection. Among guests who share
a verb, they mean whom they meant before the first was named. Straight after an opening "move" or
"slide", "him" and "her" mean what "he" and "she" would. "It" is the thing last handled in that
line. Straight after taking or leaving, "and" with just a thing's name adds it, as in "takes the key
and the ruby". A time needs a clause of its own, with no guest or room in it. Clauses happen in the
order that you say them, so put "after the flash" first.

**These aren't followed:**
- Any other verb, such as "looks into".
- Two deeds in a clause, as in "takes the key but drops it" or "opens the cabinet to pick up the
  ruby", or a time and a deed, as in "in a flash picks it up". "To wait" and "to open the cabinet"
  only say why, and aren't deeds.
- A clause that ends in "?". A command such as `hint?` is still obeyed.
- A denial or a supposition: no, not, none, never, can't and its like, cannot, nobody, neither, nor,
  if, unless, whether, refuses, pretends, nearly, hardly, scarcely, barely or doubt. "No doubt"
  isn't one.
- A guest who's only a landmark, as in "all but the Duchess" or "the man behind the Duchess".
- Half of a name, such as "pot" or "bowl" by itself.
- A clause that begins with "move" or "slide" and names no guest, if it has an unknown word before
  its room, as in "move the Duches to the study".
- An item and a role that aren't said to be the same, as in "the salt is entering the library".
- Going past or near a room, or to its door.
- A taking that may not come off, as in "tries to take" or "might take", or that isn't of the thing,
  as in "gets rid of the key".
- A count of flashes, "the last flash", a flash that's only spoken of, as in "afraid of the
  lightning", or a clause that names a spell.
- A "by" ahead of a numbered flash or the lights that doesn't open its clause, as in "lit by the
  first flash". Words that are skipped anywhere may come before it.
- A time that begins with "after", "following" or "before", if it ends a sentence that has a deed
  or a call earlier in it, as in "the Duchess goes to the library, after the first flash". Skipped
  words ahead of it, as in "just after", make no difference. A sentence ends at `. ! ;` or the end
  of the line.

**These words are skipped:**
- Anywhere: the, a, an, next, now, by now, meanwhile, also, so, but, and words that end in -ly. The
  exceptions are the denials, nouns that can be fetched such as "jelly", "next to", and a "but" such
  as that of "anywhere but".
- Between "the" and a name: one describing word, as in "the wretched salt", and any of big, brass,
  dark, great, Harbottle, heavy, iron, little, old, precious, red, small and stolen.
- In a move with no verb, or between a guest and a verb of going, keeping or leaving: across, again,
  all, alone, along, back, both, down, each, first, herself, himself, just, later, off, on, over,
  please, soon, straight, together, too and up. Before a verb, so are do, have, must, will, still,
  "at once", "at last" and "in the dark". No other word is.
- Words that the game doesn't know: before the guest's name, if there's a verb; on the way to a room
  and after it, as in "creeps like a cat into the study unseen"; after "in his" or "in her"; around
  a flash, as in "lightning splits the sky"; in casting, except between "is" and the second name;
  and in taking, staying and unlocking, once the guest is named. The exceptions are listed above.

## Limits
The game can still mishear you. REVIEWS.md has examples of most of these.
- **A skipped word can change what you meant.** "The Colonel supposedly drops the key" and "I deny
  the Colonel went to the study" are acted out, as is a question with no "?", or a "shant" with no
  apostrophe. "Drops the key in his haste" and "slips it into his friend the Vicar's pocket" keep
  it. A second deed is lost if its verb is unknown, as in "opens the cabinet to remove the ruby".
- **Things happen in the order that you say them.** In "the Duchess goes to the library, at the
  first flash" she goes before it, and "before he drops the key, he takes the ruby" drops it first.
  What's said after the lights come on is ignored.
- **Some words pass a flash that you didn't mean:** "after that lightning flash", "the flash is
  over", "afraid of lightning", "until the next flash" and "in a split second lightning flashes".
  After the first flash, "the lights are still out" is a moment that has passed.
- **Some places are misread.** "Walks past the door to the study" goes in, and "stays out of the
  study" is staying in it. "Opens the doors to the cabinet", "throws the cabinet open" and taking a
  thing "from the cabinet" aren't checked. Any hiding place will do, if it's in the right room.
- **The wrong guest can act.** A name by itself, even of someone who's spoken to, joins the next
  verb. After a pair of guests, a clause with no subject is about just the last. "He" in a `retell`
  goes by the steps before that one. "The cheese grater" means the cheese board.
- A `retell` whose words make no step strikes the old one. "The fifth flash" and "the Colonel and
  Miss Vane are in the kitchen" aren't followed.

## What's proved
The judge is the part of the program that allows or refuses each step of your story. It's proved
against the rules in src/fairness.stet, which call none of its functions.

**Where the proofs stop.** They don't cover reading your words, or wording the replies. So each rule
below is about what the game took you to say, and it can mishear you, as "Limits" says. Nor do
they cover all of the way from a clause to the judge. It's only tested that a move, a taking or a
leaving becomes a step at all, that the step has the room or thing that you named, and that the
butler lets it through when he should.

**The judge**
- It refuses a step exactly when the step is physically impossible, or makes your account disagree
  with a clue. So it accepts any account that's possible and agrees with every clue. If you call a
  statement a lie, agreeing with it means calling it in time, and making it false.
- When it finds a step impossible, its reason is true. It only blames the lock, or a second door in
  one spell, when nothing else is in the way.
- When it objects on the evidence, it cites every clue that your account disagrees with, and no
  other. It never objects too soon: had the step stood, no later step could have put things right.
- It names a thief exactly when the lights have come on and somebody has taken the jewel in your
  account. The thief is a guest who took it, and nobody else is made to confess.
- Given the clue that the jewel is gone, every finished account has a thief. Given the clue about
  the gloves, nobody but the thief picked anything up.
- In a case with a liar, it names nobody until you've called a statement, and then only the guest
  who made it. By then your account has that statement false, and every other one true.

**What happens in the house**
- A step that's allowed moves just its own guest or thing, to where the step says, or passes one
  flash. A call moves nothing. A refused step leaves the story and the house as they were.
- Nobody walks through a wall, goes through two doors without a flash between, or gets the jewel out
  of its cabinet without the key. A thing only changes place when a guest takes it from their room
  or leaves it there. The time is the number of flashes in your account.
- Time passing moves no guest or thing. If it's allowed, "flash" passes one flash and "flash 3"
  arrives at the third. How many pass for "after the flash" is only tested.
- Moving, taking and leaving pass no time, and add no step for anyone but the clause's own guests.
  Whom "he", "she" or no subject means is only tested.
- Casting, staying and unlocking leave the story alone.
- A call adds just the call of the statement with that number, or else leaves the story alone. In a
  case without a liar, it's refused and changes nothing.
- Walking about the room that a guest is in, or taking out or keeping a thing that they have, is
  never put to the judge, so nobody objects to it. Noticing that you said either is only tested.
- Opening the cabinet is refused for a guest who isn't there with the key. Using a hiding place is
  refused for a guest who isn't in its room. Noticing that you said either is only tested.

**Retelling, casting and fetching**
- Backing up keeps just the earlier steps, and puts the house back as it was. The judge forgets a
  call that you back up over. That "he" and "she" forget it too is only tested.
- `back` and `go on` only move steps between the story and those set aside, in order, and lose none.
  `skip` drops steps only from the front of those set aside. That it drops just one is only tested.
- `retell` and `strike` leave the earlier steps told. They keep the later ones in order, told or set
  aside, and what was already set aside stays so. `strike` drops just the one step.
- An item stands for at most one thing, and a thing has at most one item. Casting changes no other
  item, apart from freeing the one that had the role. That goes for fetched items too.
- Fetching changes neither the story, the steps set aside, whom "he" and "she" mean, nor any item's
  role. A name that the butler can use is added exactly when it's new and he's fetched fewer than
  six. It comes last, and stands for nothing. If he turns you down, nothing changes.
- `lay the table` neither gives a fetched item a role nor takes one from it.

## What's checked as it runs
- That the case can be won. Before a case is dealt, the judge has to accept a whole account of it
  with a thief, or the program panics. slow/every_case.sh deals all 99,999 random cases of
  each kind, and allows two seconds for one with a liar.
- That it has just one possible thief. A solver looks for an account that blames each other guest.
  The solver itself is only tested, against a search of every account on some cases.
- With a liar, that no other call can win, that no account believes everybody, and that the thief's
  statements don't give the lie away. The same solver checks these. For the practice case, which is
  fixed, they're tested instead.

## What's only tested
Tests read the printed page back with a reader of their own, and compare it with a plain model.
- That you're shown all that the judge holds. Every clue that can be worded has to read back as
  itself, and the clues, rules and plan of 200 cases have to be complete.
- That what a guest says about your story is true, and is why the step won't do. That's tried for
  every kind of clue and every impossible step along 40 stories, and in play on 40 cases. Half
  of those cases have a liar.
- The rest of retelling: which step a number means, where `go on` and `retell` stop, and that a
  refused `retell` leaves the story alone. After each command of 260 random runs, `story`, `table`
  and `cast` have to show what the model does.
- Reading your sentences. That a guest takes or leaves a thing or goes through a door, that an item
  is cast, and that time passes, only when you said so is tested on clauses built from lists of
  right and wrong pieces. Calls are tested on a list of right and wrong wordings. Correct accounts
  of many cases are told in a random mix of the sentences above, joined in every way, and have to
  win.
- Which names the butler takes, and that a fetched item can play any part. No word that the reader
  looks for may be a name by itself. Tables of random names have to win 20 cases, with a fetched
  item in each role in turn, and in jumbles of words one has to draw the same reply as the napkin
  ring.
- Whom "he", "she" and no subject mean. Random runs of clauses, with shared verbs, objections and
  backing up, have to match a second game that's only told names.
- That no deed is lost. Each wording of each deed is tried beside nine times and eight other deeds,
  and mustn't be followed there.
- That nobody acts in place of a name that isn't known, which words walk about a room or take a
  thing out, and when "by" or "before" holds a time back. Each is tried on lists of right and wrong
  pieces.
- That questions, denials and a late "after" or "before" aren't followed, and which clauses open the
  cabinet or use a hiding place.
- That a lie is worded and placed like any other statement, and what the butler says to stop a call.
- That the game reaches its confession, the words of it, and the butler's `check` and `hint`.
