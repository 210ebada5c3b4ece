# Reviews

## 2027-01-09, after fetching was added

**What I tried,** on the built program. The bugs are all in how sentences are read. I found none in
the judge, the dealing or the advice.
- About 130 sentences and names by hand, at the edges of README.md's rules.
- 300 cases, half with a liar, solved from the printed page by a search of my own. Each had just one
  thief, and just one call that could win. `check` agreed with that search on 450 random openings.
- The same 300 cases won on hints alone, with six fetched items in random roles, one as the thief.
- 600,000 lines of jumbled words, commands and control characters, the extreme case numbers, and the
  game piped into itself. There was no panic, and no jumble drew an overlong or unprintable line.

Every input below is for `tmp/main 7`, after `lay the table`, where the pepper pot is the Duchess.
"The winning speech" is this one, which ends in THE SALT DID IT:

    The Colonel goes to the study and takes the key. The Vicar goes to the gallery. Flash.
    The Colonel goes to the kitchen. The Vicar goes to the hall. Flash.
    The Vicar and Miss Vane go to the study. Flash.
    The Duchess goes to the study. Flash.
    The Duchess goes to the kitchen, Miss Vane goes to the conservatory and the Vicar goes to the hall.
    The Colonel goes to the library, takes the ruby and drops the key. The lights come on.

### Bugs, worst first

**1. "Move ... to" moves the wrong guest, if it doesn't know the name.**

    fetch the wine glass
    The wine glass is the Duchess.
    The Colonel stays.
    Move the glass to the study.

- Right: the butler doesn't follow it, as with "The glass goes to the study". README.md says that
  "the glass" won't do, and rule 10 of NOTES.md that the guest who acts is the one named.
- Did: "You slide the salt over to the butter dish. Colonel Blunt blunders into the study."
- The Colonel also goes for "Move the Duches to the study", "Move the pot to the study", "Move her
  to the study", and "Slide the candlestick over to the gravy boat" with no candlestick fetched.
  After "The Colonel stays. The Duchess stays.", "Move him to the study" moves the Duchess.

**2. "The pot" or "the bowl" can vanish from a sentence, so the wrong guest moves, or too few do.**

    The Colonel stays.
    The pot then goes to the study.

- Right: the Duchess goes, or the butler doesn't follow it, as with "The pot goes to the study".
  That's rule 10 again, and "pot" isn't a word that README.md says is skipped there.
- Did: "Colonel Blunt blunders into the study."
- "Pot goes to the study" does the same, and "The pot and the salt go to the study" moves only the
  salt. With a fetched salad bowl as the Vicar, "The bowl then goes to the study" moves the Colonel.

**3. A second deed after "opens" or "unlocks" can be dropped, and a correct account refused.** In the
winning speech, make the last line

    The Colonel goes to the library, opens the cabinet to pick up the ruby and drops the key. The lights come on.

- Right: he confesses, or the butler doesn't follow it, as with "opens the cabinet to take the
  ruby". README.md says that two deeds in a clause aren't followed.
- Did: acted out all but the taking, and the Colonel objected with clues 1 and 11: "You have the
  jewel still in its cabinet in the library."
- "Unlocks the cabinet but picks up the ruby" loses the taking too, and "The Colonel opens the door
  but goes back into the study" loses the move. Each only prints "(The cabinet is opened by taking
  the jewel.)"

**4. Taking the key from one's own pocket is called impossible.**

    The Colonel goes to the study and takes the key.
    The Colonel takes the key out of his pocket.

- Right: he still has the key, or the butler doesn't follow it. By SPEC.md and rule 1, nobody
  interrupts unless something impossible was said.
- Did: "I can't pick that up. You have me in the study. You have the key in my pocket. (That's
  physically impossible.)"
- "Takes the key from his pocket" stops the winning speech in the same way, if it's put before
  "takes the ruby".

**5. "After that lightning flash" makes another flash.** Say the winning speech's first line, then

    After that lightning flash, the Vicar stays.

- Right: no time passes, as with "after that flash", "after the lightning flash" and "after that
  flash of lightning". By rule 8, lightning only flashes when the player said so.
- Did: tried the second flash, and Miss Vane objected with clue 8.

**6. The cabinet can be opened without its key, from another room.**

    The Duchess opens the doors to the cabinet.

- Right: "As you've told it so far, the Duchess is in the conservatory", as with "the door to the
  cabinet" and "the cabinet's doors". That's rule 12.
- Did: let it pass, and the winning speech after it still won.

### For the owner to decide
These look deliberate, or are limits that README.md gives. I saw each, and each could hurt a player.
- **A time that's given after its deed.** In "The Duchess goes to the library, at the first flash",
  or "..., after the first flash, and waits", she goes before the flash, and objects with clue 6 to
  something that wasn't meant. Rule 11 says that nothing happens before the time given for it.
- **Skipped words that change the sense.** "I deny the Colonel went to the study" moves him, as does
  "Could the Colonel go to the study" with no question mark. "The Colonel drops the key in his
  haste" has him keep it.
- **Flashes that weren't meant.** Straight after a flash, "The flash is over" and "The lightning dies
  away" each try another. "In a split second lightning flashes" runs on to the second flash, and
  "Until the next flash, the Duchess stays" passes one.
- **Places that aren't checked.** In the study, the Colonel can take the key "from the cabinet",
  which is in the library, and go on to win. "From the suit of armor" passes too, in that spelling.
- **Speaking to a guest in mid-sentence.** In "The Colonel goes to the study, Vicar, and takes the
  key", it's the Vicar who tries to take it.
- **Wordings that the documents seem to promise.** "The Colonel and Miss Vane are in the kitchen"
  isn't followed, though guests can share a verb and "is" works there. Nor is "the fifth flash",
  though NOTES.md says that a fifth brings the lights on "however it's worded".
- **A `retell` whose words make no step strikes the old one.** "Retell 1 the sugar is the Vicar"
  drops step 1 without saying so, and doesn't set it aside.
- **Names of real things that he won't fetch.** Besides the open question's "sugar bowl", there are
  "bowl", "dish", "egg spoon", "garlic bread", "paper napkin" and "still water".
