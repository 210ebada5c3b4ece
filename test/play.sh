#!/bin/sh
# Plays the built program, $PROGRAM. It runs in an empty folder.
set -e

expect_text() {
  tr -s '\n ' '  ' < out | grep -qF -- "$1" || { echo "expected '$1' in:"; tail -40 out; exit 1; }
}

# Case 7, worked out by hand from its evidence, with a false start.
"$PROGRAM" 7 > out <<'SPEECH'
Cast the pepper pot as the Colonel and the gravy boat as the library.
Lay the table.
The Duchess goes to the hall.
The pepper pot creeps into the study and pockets the key. Lightning flashes!
The Vicar goes to the gallery. Flash.
The pepper pot returns to the kitchen, and the Vicar goes to the hall. Flash.
The Vicar and Miss Vane go to the study. Flash.
The pepper pot slips into the gravy boat. Flash.
back
skip
Flash.
The pepper pot slips into the gravy boat, steals the ruby and drops the key.
The Duchess goes to the study, and Miss Vane goes to the conservatory.
The lights come on.
back to 11
The Duchess goes to the study.
go on
skip
go on
The Duchess goes to the kitchen, and the Vicar to the hall.
The lights come on.
SPEECH
expect_text "There's no door from the conservatory to the hall"
expect_text 'Clue 7. The Vicar: "At the first flash I was alone in the gallery."'
expect_text 'THE PEPPER POT DID IT.'

# Bytes that aren't text, and a line of a megabyte.
{ printf '\377\033[2J\000\n'; head -c 1000000 /dev/zero | tr '\0' 'a'; } | "$PROGRAM" 7 > out
expect_text "I didn't quite follow that."

# A story of 10,000 steps can still be checked, retold and backed out of.
{
  echo 'lay the table'
  echo 'colonel goes to the study'
  yes 'colonel takes the key and drops it' | head -n 5000
  printf 'vicar goes to the gallery\ncheck\nretell 1 miss vane and the colonel go to the study\n'
  printf 'back to 1\n'
} | "$PROGRAM" 7 > out
expect_text 'It could all have happened just as you say'
expect_text 'Set aside: 10,003 steps'

# Long clauses that have to be read to the end, and a line of 10,000 things kept.
repeat() { yes "$1" | head -n "$2" | tr '\n' ' '; }
{
  echo 'lay the table'
  echo 'colonel goes to the study and takes the key'
  echo "colonel puts the key $(repeat 'down there' 50000) alone"
  echo "duchess goes $(repeat 'the old back' 50000) past the library"
  echo "lightning $(repeat 'at last' 50000) flashes twice"
  repeat 'he puts the key in his pocket,' 10000
  echo 'he drops it'
} | "$PROGRAM" 7 > out
[ "$(grep -c "I didn't quite follow that" out)" = 3 ]
expect_text '3. You tip the teaspoon off the salt.'

# Long clauses about the cabinet, a hiding place and a late time, and a long question.
{
  echo 'lay the table'
  echo "colonel opens $(repeat 'the door to' 50000) the cabinet"
  echo "duchess hides the key $(repeat 'in the inkwell' 50000)"
  echo "colonel waits, $(repeat 'just' 100000) after the flash"
  echo "colonel waits $(repeat '?' 100000)"
} | "$PROGRAM" 7 > out
expect_text "As you've told it so far, Colonel Blunt is in the kitchen."
expect_text "As you've told it so far, the Duchess is in the conservatory."
expect_text "I didn't quite follow that."
expect_text "I didn't quite follow 'colonel waits?'."

# Cases with a liar are dealt within two seconds.
for number in 0 1 2 3 4 5 99999 -7 9223372036854775807; do
  timeout 2 "$PROGRAM" --liar "$number" < /dev/null > out
  expect_text "14. Just one of the guests' statements is a lie"
done

# A story of 10,000 steps with a call in it, then a number and a call that are far too long.
{
  echo 'lay the table'
  echo 'colonel goes to the study'
  yes 'colonel takes the key and drops it' | head -n 5000
  printf 'clue 11 is a lie\ncheck\nback\nskip\nretell 1 clue 10 is a lie and he goes to the study\n'
  echo "clue $(repeat 9 100000 | tr -d ' ') is a lie"
  echo "clue 10 is $(repeat 'really' 100000) a lie"
  echo 'check'
} | "$PROGRAM" --liar 0 > out
expect_text "I should go 'back to 10002'"
expect_text "Only a guest's statement can be a lie."
expect_text "You've said so already."
expect_text 'It could all have happened just as you say'

# Names that are far too long or aren't text, then a full table and long lines about it.
{
  echo "fetch $(repeat 'wine glass' 100000)"
  echo "fetch $(repeat a 1000000 | tr -d ' ')"
  printf 'fetch the for\377k\n'
  printf 'fetch the %s\r\n' 'wine glass' glass 'red wine' 'butter knife' jelly 'soup spoon'
  echo 'the wine glass is the Colonel, the jelly is the study and the soup spoon is the key'
  echo "the $(repeat 'red wine glass' 100000) sings"
  echo "wine glass to jelly, $(repeat 'the wine glass takes the soup spoon and drops it,' 5000)"
} | "$PROGRAM" 7 > out
[ "$(grep -c "I couldn't lay my hands on that" out)" = 3 ]
expect_text "I didn't quite follow that."
expect_text '10001. You tip the soup spoon off the wine glass.'

# Long clauses full of verbs that aren't deeds, and of the words around a pocket, a move or a "by".
{
  echo 'lay the table'
  echo 'colonel goes to the study and takes the key'
  echo "colonel opens the door $(repeat 'takes left going that opens' 20000) but picks up the key"
  echo "colonel opens the door $(repeat 'after as before but since so until when' 20000) waits"
  echo "move $(repeat 'back over' 50000) the duches to the kitchen"
  echo "colonel takes the key $(repeat 'of his' 50000) out of his $(repeat 'coat pocket' 50000)"
  echo "colonel creeps $(repeat 'back across' 50000) the study"
  echo 'vicar goes to the gallery'
  echo "$(repeat 'by now' 50000) the first flash $(repeat 'goes by' 50000)"
} | "$PROGRAM" 7 > out
[ "$(grep -c "I didn't quite follow that" out)" = 3 ]
expect_text 'Colonel Blunt keeps the key. Colonel Blunt stays put.'
expect_text 'The first flash.'
