# Reviews

## 2027-01-09, after fetching was added

**What I tried,** on the built program. The bugs are all in how sentences are read. I found none in
the judge, the dealing or the advice.
- About 130 sentences and names by hand, at the edges of README.md's rules.
- 300 cases, half with a liar, solved from the printed page by a search of my own. Each had just one
  thief, and just one call that could win. `check` agreed with that search on 450 random openings.
- The same 300 cases won on hints alone, with six fetched items in random roles, one as the thief.
- 600,000 lines of jumbled words, commands and control characters, the extreme case numbers, and the
  game piped into itself. There was no panic, and no jumble drew an overlong or unprintable line.

Every input below is for `tmp/main 7`, after `lay the table`, where the pepper pot is the Duchess.
"The winning speech" is this one, which ends in THE SALT DID IT:

    The Colonel goes to the study and takes the key. The Vicar goes to the gallery. Flash.
    The Colonel goes to the kitchen. The Vicar goes to the hall. Flash.
    The Vicar and Miss Vane go to the study. Flash.
    The Duchess goes to the study. Flash.
    The Duchess goes to the kitchen, Miss Vane goes to the conservatory and the Vicar goes to the hall.
    The Colonel goes to the library, takes the ruby and drops the key. The lights come on.

### Bugs, worst first

**1. "Move ... to" moves the wrong guest, if it doesn't know the name.**

    fetch the wine glass
    The wine glass is the Duchess.
    The Colonel stays.
    Move the glass to the study.

- Right: the butler doesn't follow it, as with "The glass goes to the study". README.md says that
  "the glass" won't do, and rule 10 of NOTES.md that the guest who acts is the one named.
- Did: "You slide the salt over to the butter dish. Colonel Blunt blunders into the study."
- The Colonel also goes for "Move the Duches to the study", "Move the pot to the study", "Move her
  to the study", and "Slide the candlestick over to the gravy boat" with no candlestick fetched.
  After "The Colonel stays. The Duchess stays.", "Move him to the study" moves the Duchess.

**2. "The pot" or "the bowl" can vanish from a sentence, so the wrong guest moves, or too few do.**

    The Colonel stays.
    The pot then goes to the study.

- Right: the Duchess goes, or the butler doesn't follow it, as with "The pot goes to the study".
  That's rule 10 again, and "pot" isn't a word that README.md says is skipped there.
- Did: "Colonel Blunt blunders into the study."
- "Pot goes to the study" does the same, and "The pot and the salt go to the study" moves only the
  salt. With a fetched salad bowl as the Vicar, "The bowl then goes to the study" moves the Colonel.

**3. A second deed after "opens" or "unlocks" can be dropped, and a correct account refused.** In the
winning speech, make the last line

    The Colonel goes to the library, opens the cabinet to pick up the ruby and drops the key. The lights come on.

- Right: he confesses, or the butler doesn't follow it, as with "opens the cabinet to take the
  ruby". README.md says that two deeds in a clause aren't followed.
- Did: acted out all but the taking, and the Colonel objected with clues 1 and 11: "You have the
  jewel still in its cabinet in the library."
- "Unlocks the cabinet but picks up the ruby" loses the taking too, and "The Colonel opens the door
  but goes back into the study" loses the move. Each only prints "(The cabinet is opened by taking
  the jewel.)"

**4. Taking the key from one's own pocket is called impossible.**

    The Colonel goes to the study and takes the key.
    The Colonel takes the key out of his pocket.

- Right: he still has the key, or the butler doesn't follow it. By SPEC.md and rule 1, nobody
  interrupts unless something impossible was said.
- Did: "I can't pick that up. You have me in the study. You have the key in my pocket. (That's
  physically impossible.)"
- "Takes the key from his pocket" stops the winning speech in the same way, if it's put before
  "takes the ruby".

**5. "After that lightning flash" makes another flash.** Say the winning speech's first line, then

    After that lightning flash, the Vicar stays.

- Right: no time passes, as with "after that flash", "after the lightning flash" and "after that
  flash of lightning". By rule 8, lightning only flashes when the player said so.
- Did: tried the second flash, and Miss Vane objected with clue 8.

**6. The cabinet can be opened without its key, from another room.**

    The Duchess opens the doors to the cabinet.

- Right: "As you've told it so far, the Duchess is in the conservatory", as with "the door to the
  cabinet" and "the cabinet's doors". That's rule 12.
- Did: let it pass, and the winning speech after it still won.

### For the owner to decide
These look deliberate, or are limits that README.md gives. I saw each, and each could hurt a player.
- **A time that's given after its deed.** In "The Duchess goes to the library, at the first flash",
  or "..., after the first flash, and waits", she goes before the flash, and objects with clue 6 to
  something that wasn't meant. Rule 11 says that nothing happens before the time given for it.
- **Skipped words that change the sense.** "I deny the Colonel went to the study" moves him, as does
  "Could the Colonel go to the study" with no question mark. "The Colonel drops the key in his
  haste" has him keep it.
- **Flashes that weren't meant.** Straight after a flash, "The flash is over" and "The lightning dies
  away" each try another. "In a split second lightning flashes" runs on to the second flash, and
  "Until the next flash, the Duchess stays" passes one.
- **Places that aren't checked.** In the study, the Colonel can take the key "from the cabinet",
  which is in the library, and go on to win. "From the suit of armor" passes too, in that spelling.
- **Speaking to a guest in mid-sentence.** In "The Colonel goes to the study, Vicar, and takes the
  key", it's the Vicar who tries to take it.
- **Wordings that the documents seem to promise.** "The Colonel and Miss Vane are in the kitchen"
  isn't followed, though guests can share a verb and "is" works there. Nor is "the fifth flash",
  though NOTES.md says that a fifth brings the lights on "however it's worded".
- **A `retell` whose words make no step strikes the old one.** "Retell 1 the sugar is the Vicar"
  drops step 1 without saying so, and doesn't set it aside.
- **Names of real things that he won't fetch.** Besides the open question's "sugar bowl", there are
  "bowl", "dish", "egg spoon", "garlic bread", "paper napkin" and "still water".

## 2027-01-09, a second look at the same code

**What I tried,** on the built program, where the review above hadn't looked. Its bugs are still
unfixed, and aren't repeated here. The new ones are all in how sentences are read, too.
- 600 random games, 400 of them with a liar, against a judge of my own that works from the printed
  page. They mixed 122,000 steps, calls, `back`, `go on`, `skip`, `retell`, `strike` and `hint`.
  `story`, the plan, the clues cited in 32,000 objections and the guest who confessed always agreed
  with it. Each `back to` that the butler advised left a story that passed `check`, and every game
  was won.
- About 150 sentences and commands by hand: times with other words in their clause, moves within a
  room or past a door, pockets, wordings of a call, pronouns in a `retell`, and odd names to fetch.
- Bad arguments, closed input, a folder as input, a full output device, and odd line endings. None
  caused a panic.

Every input is for `tmp/main 7`, after `lay the table`. "The winning speech" is the one above.

### Bugs, worst first

**1. A deed with "it" is lost if its clause names a flash, and a wrong account wins.** In the winning
speech, make the last line

    The Colonel goes to the library, takes the ruby, drops the key and in a flash picks it up again.

- Right: the butler doesn't follow it, as with "picks it up in a flash". README.md says that a time
  needs a clause of its own. By rule 3 nobody may confess, since the key ends in his pocket, and
  clue 2 has it on the floor.
- Did: skipped the taking, brought the lights on, and printed THE SALT DID IT.
- From the start, "The Vicar goes to the gallery. The Colonel goes to the study, takes the key and at
  the first flash drops it" passes the flash and leaves the key in his pocket, with no warning. So
  does "and when the lightning flashes drops it". With "drops the key", it isn't followed.

**2. Crossing the room that you're in is called impossible.** The Vicar starts in the hall.

    The Vicar crosses the hall and enters the gallery.

- Right: he goes to the gallery, or the butler doesn't follow it, as with "crosses the hall to the
  gallery". By SPEC.md and rule 1, nobody interrupts unless something impossible was said.
- Did: "I can't go into the hall when I'm in it already. (That's physically impossible.)"
- "Tiptoes across the hall", "creeps down the hall" and "The Duchess wanders about in the
  conservatory" do the same. "The Colonel crosses the kitchen, enters the library, ..." stops the
  winning speech at its last line.

**3. A numbered flash doesn't happen if "by" or "before" comes anywhere in its clause.**

    The Colonel goes to the study and takes the key. The Vicar goes to the gallery.
    The first flash is followed by thunder. The Colonel goes to the kitchen.

- Right: the first flash passes and he goes, as with "The first flash passes", or the butler doesn't
  follow it. By rule 11, nothing happens before the time that was given for it.
- Did: passed no flash, and the Colonel objected: "Nobody could manage two doors in one spell of
  darkness. (That's physically impossible.)"
- So do "The first flash goes by", "Lit by the first flash" and, a spell later, "The second flash is
  brighter than before". On a line of its own, "The first flash goes by" gets no reply at all. Nor
  does "By now the lights are on" end the winning speech, though "Now the lights are on" does.

**4. A guest who walks past a door goes through it.**

    The Colonel walks past the door to the study.

- Right: the butler doesn't follow it, as with "past the door of the study". README.md says that of
  going past a room or to its door, and by rule 7 a guest only goes through a door when told to.
- Did: "Colonel Blunt blunders into the study."
- He also goes in for "creeps past the entrance to the study", "heads for the door to the study" and
  "goes to the study's locked door".

**5. Another guest or thing that's named after "in his" is ignored.** In the winning speech, make the
last line

    The Colonel goes to the library and puts the key in his pocket but picks up the ruby. He drops the key. The lights come on.

- Right: he confesses, or the butler doesn't follow it, as with "but takes the ruby". README.md says
  that two deeds in a clause aren't followed, and that only unknown words are skipped after "in his".
- Did: lost the taking, and the Colonel objected with clues 1 and 11. "Before taking the ruby" does
  the same. This is like bug 3 above, but with no unlocking in it.
- "The Colonel slips the ruby into his friend the Vicar's pocket", put just before the lights, prints
  "Colonel Blunt keeps the jewel", and wins. "Into the Vicar's pocket" isn't followed.

**6. The cabinet can be forced open without its key, from another room.**

    The Duchess throws the cabinet open.

- Right: "As you've told it so far, the Duchess is in the conservatory", as with "throws open the
  cabinet", or the butler doesn't follow it. That's rule 12.
- Did: let it pass, as it does "pulls" and "forces the cabinet open". With that last one ahead of its
  last line, the winning speech still won. This is like bug 6 above, but with no door in it.

**7. After the first flash, the butler denies that the lights are still out.**

    The Colonel goes to the study and takes the key. The Vicar goes to the gallery. Flash.
    While the lights are still out, the Colonel goes to the kitchen.

- Right: he goes, since the lights are still out, or the butler doesn't follow it. The same words
  work before the first flash.
- Did: "That moment has passed, unless you go 'back'", and dropped the rest of the line. That's
  untrue, and tells the player to undo a correct story. "The lights stay off" does the same.

### For the owner to decide
These look deliberate, or follow from what README.md and NOTES.md say. I saw each.
- **The wrong hiding place wins.** The Colonel can hide the key "behind a book of sermons" and
  confess, though clue 2 says that it was found on the floor. Only the room is judged.
- **What's said after the lights is dropped.** The winning speech still wins if it ends "When the
  lights come on, the Duchess is in the library", against clue 12, or "..., the Vicar takes the ruby".
- **Only the last of a pair carries on.** "The Vicar and Miss Vane wait, then go to the study" moves
  just Miss Vane.
- **A name by itself joins the next verb, even over a full stop.** "The Colonel goes to the study,
  and Miss Vane also. And the Vicar goes to the gallery" sends her to the gallery, and she objects.
- **"Before" between two deeds is skipped.** In "Before he drops the key, he takes the ruby", he
  drops it first, and objects that the cabinet is locked.
- **"He" in a `retell` goes by the earlier steps.** After "The Colonel goes to the study. The Vicar
  goes to the gallery.", the "he" of "retell 2 he goes to the study" is the Colonel.
- **An unfetched name can mean one of the fourteen.** The butler won't fetch a "cheese grater", but
  "The cheese grater is the Vicar" then recasts the cheese board. With a fetched butter knife as the
  library, a mistyped "butter knif" is the butter dish, and sends a guest to the study.
- **Staying away from a room is read as being in it.** "The Colonel stays out of the study" stops the
  line with "As you've told it so far". "Stays out of the kitchen", where he is, passes.
- **Some denials need their apostrophe.** "The Colonel shant take the key" has him take it, as does
  "neednt", though "cant" and "wont" are known.
