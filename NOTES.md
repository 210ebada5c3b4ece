# Notes

## Rules that must always hold
1. Nobody interrupts me unless I've said something impossible, or something that clashes with a clue
   that I was shown, and they tell me which. Walking about the room that they're in, or taking out
   what they're carrying, is never called impossible.
2. Somebody confesses exactly when my account is possible and explains every clue, whatever the
   program had in mind, and it's the guest who took the jewel in my account. In a case with a liar,
   I have to call the lie, and my account has to make it false and explain every other clue.
3. Every case can be solved, and its evidence points to just one thief. In a case with a liar,
   exactly one call can lead to a confession, and it's the liar who confesses.
4. Each table item stands for only one thing at a time.
5. I can back up to any step, even over a call, and find everything as it was then.
6. A guest parts with a thing or goes through a door, lightning flashes and the lights come on only
   when I said so. Nothing happens that I only asked about or denied in README.md's words, or before
   the time that I gave for it.
7. A correct account, in words that README.md says are understood, ends in a confession. Until the
   lights come on, no deed in those words is passed over in silence.
8. The guest who acts is the one that I named, or that my last words were about.
9. Nobody gets away with opening the cabinet without its key, or with using a hiding place from
   another room.
10. Fetching never changes my story, or what any item stands for. An item that I've fetched can play
    any part, from the first step to the confession.

## Other rules
These are the ones that neither SPEC.md nor README.md gives.

**Cases and objections**
- Each guest makes two statements. At least two of the innocent can't be cleared by their own alone,
  even if they're believed.
- A sighting is judged at its flash. What was found afterwards is judged when the lights come on.
- The game ends, with exit code 0, at a confession, at `quit` or when its input ends.

**Lies**
- Without the other guests' statements, some account agrees with the liar's two and the physical
  clues, though it may have another thief.
- The last clue is raised by the guest whom the step is about, or else by a bystander. Against a
  second call, it's only said that there's been one already.
- The butler stops a call in a case without a liar, then one that isn't of a statement, then the one
  that already stands, and only then asks for an item. The last two count for "he" and "she".
- `help` explains lies only in a case with a liar.

**Casting and fetching**
- Steps already told keep their meaning when an item is cast again. Backing up doesn't undo any
  casting, and nor does a `retell` that's refused.
- Any line whose first word is "fetch" is that command, and all the rest is the name, but for
  punctuation at its end. Anywhere else, as in a `retell`, "fetch" is an unknown word.
- Where two fetched names overlap, the later words win. With a red wine and a wine glass, "the red
  wine glass" is the wine glass.

**Backing up**
- Steps that are backed up over are set aside, ahead of any that were set aside before. Saying the
  next of them again uses it up. `go on` stops at the first that won't do, which stays set aside.
- If the new words of a `retell` draw an objection, the story stays as it was. If a later step does,
  the story stops there, and the rest is set aside. `strike` is a `retell` with no new words.
  Neither tells or uses up the steps that were already set aside.

**Who acts**
- A line that's followed is acted out up to the first objection, or the first question from the
  butler. Guests who share a verb act in the order named. The butler never objects to the story.
- "He", "she" or no subject means the last man, woman or guest that a clause was about, even in an
  earlier line. Keeping, staying, unlocking and being cast count, though they're no steps. So does a
  clause that draws a question from the butler, such as "As you've told it so far". The guests and
  clauses after the one that's stopped don't, nor does a line that isn't followed or a `retell`
  that's refused. `go on` and `retell` only tell steps again, and not those clauses, so a step that
  they stop at doesn't count.
- After "move" or "slide", "him" and "her" don't count as naming a guest, so "move her glass to the
  study" isn't followed. A describing word before the room's name is still skipped.
- "The cabinet opens" is about the last guest, and "the cabinet is opened by the Vicar" is about him.

**Wordings**
- A "?" with no word straight before it, as in "!?", makes a question of the clause before. One that
  has no clause before it is ignored.
- "Pot", "bowl", "cellar", "dish", "board", "lump" and "ring" are only skipped straight after a
  name, as are the nouns in -ly that can be fetched. Anywhere else they're unknown words.
- A room or a hiding place that's named in leaving, taking, keeping or staying, or that a move is
  "from", has to be where the guest is. Neither is checked in unlocking. A hiding place is known by
  the clue's own words for it, and one that a move only passes or ends at is skipped.
- "Takes out the key", "out of his pocket he takes the key" and "reaches into his pocket to take the
  key" are all keeping it. So is "takes the key from his pocket in the study", once the room is
  checked. "From his study", "from his inkwell" and, for a man, "from her ..." are plain takings.
- Going "inside" a guest's own room is staying, like going "in" it. So is to walk, wander or stroll
  it with no preposition, like crossing it. Going through its door is entering it.
- The cabinet's door counts as the cabinet.
- A verb beside a time or another deed is only a deed if it has what it needs: a room, a thing or
  "it", or for staying and opening a guest to do it. So "lightning takes us unawares" and "lightning
  opens the sky" are flashes. A call or a casting counts as a deed there, and so does a step in
  -ing, as in "before taking the ruby", but not after "without", "of" or "than".
