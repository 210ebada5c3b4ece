# Notes

## Open questions about the spec
- Is "goes to the library to open the cabinet" two deeds? For now it's just the move, as is "goes to
  the library to wait", since those only say why and neither is ever a step. "To pick up the ruby"
  would be a step, so that isn't followed.
- Should "takes the key from his pocket in the study" be keeping it, though it names a room? For now
  it is, and the room is checked, since otherwise he'd object against rule 19. "From his study" and
  "from his inkwell" are plain takings.

## Rules that must always hold
1. Nobody interrupts me unless I've said something impossible, or something that clashes with a clue
   that I was shown, and they tell me which.
2. Any account of mine that explains all the evidence is accepted, whatever the program had in mind.
3. Nobody confesses until my account is possible and explains every clue, and then it's the guest
   who took the jewel in my account.
4. Each table item stands for only one thing at a time.
5. Every case can be solved, and its evidence points to just one thief.
6. I can back up to any step, and find everything as it was then.
7. A guest parts with a thing, or goes through a door, only when I said so.
8. Lightning flashes, and the lights come on, only when I said so.
9. A correct account, in words that README.md says are understood, ends in a confession.
10. The guest who acts is the one that I named, or that my last words were about.
11. Nothing happens that I only asked about or denied in README.md's words, and nothing happens
    before the time that I gave for it.
12. Nobody gets away with opening the cabinet without its key, or with using a hiding place from
    another room.
13. In a case with a liar, exactly one call can lead to a confession, and it's the liar who
    confesses.
14. Nobody confesses there until I've called the lie, and my account makes it false and explains
    every other clue. Any such account that's possible is accepted.
15. Backing up over a call leaves everything as if I'd never made it.
16. Fetching never changes my story, or what any item stands for.
17. An item that I've fetched can play any part, from the first step to the confession.
18. Until the lights come on, no deed in README.md's words is passed over in silence.
19. Nobody calls it impossible to walk about the room they're in, or to take out what they're
    carrying.

## Other rules
- Without `--liar`, nobody lies, and the thief only leaves things out. With it, one of the thief's
  statements is a lie, which is worded and placed like any other.
- In a case with a liar, no account agrees with all eight statements and the physical clues. Without
  the other guests' statements, some account does, though it may have another thief.
- A call is a step about the guest who made the statement. Until it's made, the lie is judged like
  any statement. It has to come before the statement's flash, or the lights, and only one can stand.
- The last clue is raised by the guest whom the step is about, or else by a bystander. Against a
  second call, it's only said that there's been one already.
- The butler stops a call in a case without a liar, then one that isn't of a statement, then the one
  that already stands, and only then asks for an item. The last two count for "he" and "she".
- A call is a deed where a late "after" or "before" is concerned. Being a step, it also makes the
  "after the flash" that follows it a new flash.
- `check` and `hint` allow for a call that's still to be made. `hint` suggests it just before its
  statement's flash, or the lights.
- `help` explains lies only in a case with a liar.
- Any line whose first word is "fetch" is that command, and all the rest is the name, but for
  punctuation at its end. Anywhere else, as in a `retell`, "fetch" is an unknown word.
- Fetching doesn't change whom "he" and "she" mean, or the steps that are set aside.
- Where two fetched names overlap, the later words win. With a red wine and a wine glass, "the red
  wine glass" is the wine glass.
- A case has one possible thief, so accepted accounts differ only in who went where, and when.
- A fifth flash brings the lights on, however it's worded.
- Unknown words and words in -ly are skipped where README.md says, even if that changes the sense.
- A time that's followed happens where it's said. So it's only the time of the deeds after it.
- A step needs an item for the guest, room or thing that it names, whichever name is used for it.
- Casting an item again takes its old role away. Steps already told keep their meaning, and backing
  up doesn't undo any casting. Nor does a `retell` that's refused.
- If any part of a line can't be understood, none of it happens. Otherwise it's acted out up to the
  first objection, or the first question from the butler. The butler never objects to the story.
- A "?" with no word straight before it, as in "!?", makes a question of the clause before. One that
  has no clause before it is ignored.
- A sighting is judged at its flash. What was found afterwards is judged when the lights come on.
  Every clue that clashes is raised at once.
- "He", "she" or no subject means the last man, woman or guest that a clause was about. Keeping,
  staying, unlocking and being cast count, though they're no steps. So does a clause that draws an
  objection, or a question from the butler such as "As you've told it so far". The clauses after it
  don't, nor does a line that isn't followed or a `retell` that's refused. `go on` and `retell` only
  tell steps again, and not those clauses, so a step that they stop at doesn't count.
- "Pot", "bowl", "cellar", "dish", "board", "lump" and "ring" are only skipped straight after a
  name, as are the nouns in -ly that can be fetched. Anywhere else they're unknown words.
- After "move" or "slide", "him" and "her" don't count as naming a guest, so "move her glass to the
  study" isn't followed. A describing word before the room's name is still skipped.
- Guests who share a verb act in the order named, and those after one who's stopped don't count.
- A room or a hiding place that's named in leaving, taking or staying, or that a move is "from", has
  to be where the guest is. Neither is checked in unlocking. A hiding place is known by the clue's
  own words for it, and one that a move only passes or ends at is skipped.
- "Takes out the key", "out of his pocket he takes the key" and "reaches into his pocket to take the
  key" are all taking it out. For a man, "from her ..." is a plain taking, and the other way round.
- Going "inside" a guest's own room is staying, like going "in" it. So is to walk, wander or stroll
  it with no preposition, like crossing it. Going through its door is entering it.
- The cabinet's door counts as the cabinet. "The cabinet opens" is about the last guest, and "the
  cabinet is opened by the Vicar" is about him.
- A verb beside a time or another deed is only a deed if it has what it needs: a room, a thing or
  "it", or for staying and opening a guest to do it. So "lightning takes us unawares" and "lightning
  opens the sky" are flashes. A call or a casting counts as a deed there, and so does a step in
  -ing, as in "before taking the ruby", but not after "without", "of" or "than".
- Steps that are backed up over are set aside, ahead of any that were set aside before. Saying the
  next of them again uses it up. `go on` stops at the first that won't do, which stays set aside.
- If the new words of a `retell` draw an objection, the story stays as it was. If a later step does,
  the story stops there, and the rest is set aside. `strike` is a `retell` with no new words.
  Neither tells or uses up the steps that were already set aside.
- Each guest makes two statements. At least two of the innocent can't be cleared by their own alone,
  even if they're believed.
- The game ends, with exit code 0, at a confession, at `quit` or when its input ends.
