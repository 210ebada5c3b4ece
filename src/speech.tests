import ./casting { Tableware }
import ./samples { full_table, open_case }

// Reads a line that follows one about the Colonel.
fn heard(line: Str, casting: Casting = laid_table) -> List<Sentence> {
  read(words_of(line), casting, case, :colonel)
}

const case = open_case()
const laid_table = lay_table()

fn lay_table() -> Casting {
  var casting = Casting()
  casting.lay_table()
  casting
}

fn named(piece: Tableware) -> Name { :item(:usual(piece)) }

fn action_for(verb: Verb, object: Tableware) -> Action {
  match verb {
    :go => :go(named(object))
    :pick_up => :pick_up(named(object))
    :leave => :leave(named(object))
    :stay | :unlock => panic("it takes no object")
  }
}

fn deed(who: Tableware?, verb: Verb, object: Tableware, place: Tableware? = none) -> Sentence {
  :deed(Deed {
    who: who.map(piece => named(piece)),
    action: action_for(verb, object),
    place: place.map(piece => named(piece)),
  })
}

fn together(guests: [Tableware], verb: Verb, object: Tableware) -> Sentence {
  var company = guests.map(piece => named(piece))
  who = company.pop()
  :deed(Deed { company, who, action: action_for(verb, object) })
}

test "casting can be said either way round" {
  line = each("salt is colonel", "Colonel Blunt is the salt cellar.", "salt = Blunt")
  expect heard(line) == [:cast(:usual(:salt), :guest(:colonel))]
  expect heard("Cast the salt as the colonel and the gravy boat as the library")
    == [:cast(:usual(:salt), :guest(:colonel)), :cast(:usual(:gravy), :room(:library))]
}

test "a move can be plain or flowery" {
  line = each(
    "salt to tureen",
    "move the salt to the soup tureen",
    "slide the salt across the table to the tureen",
    "In a rush the cross salt heads for the tureen",
    "Meanwhile, the wretched salt crept stealthily into the soup!",
  )

  expect heard(line) == [deed(:salt, :go, :tureen)]
}

test "a place that's mentioned is kept, to be checked" {
  expect heard("salt goes from the gravy boat to the tureen") == [deed(:salt, :go, :tureen, :gravy)]
  expect heard("salt hides the olive in the tureen") == [deed(:salt, :leave, :olive, :tureen)]
  expect heard("the salt is in the library")
    == [:deed(Deed { who: :item(:usual(:salt)), action: :stay, place: :role(:room(:library)) })]
}

test "clauses share their subjects and objects" {
  expect heard("salt takes the olive, goes to the tureen")
    == [deed(:salt, :pick_up, :olive), deed(:salt, :go, :tureen)]
  expect heard("salt picks up the olive, goes to the hall and drops it")[2]
    == deed(:salt, :leave, :olive)
  expect heard("salt drops the olive and the spoon")[1] == deed(:salt, :leave, :teaspoon)
  expect heard("the pepper pot and the salt go to the tureen")
    == [together([:pepper, :salt], :go, :tureen)]
  expect heard("takes the olive from the cabinet") == [deed(none, :pick_up, :olive)]
  expect heard("she takes the olive")
    == [:deed(Deed { who: :pronoun(:woman), action: :pick_up(named(:olive)) })]
}

test "time passes by flashes" {
  expect heard("Lightning flashes! flash") == [:flash, :flash]
  expect heard("the second flash; flash 3; before the fourth flash")
    == [:until(2), :until(3), :until(3)]
  expect heard("the lights go out, the lights come on") == [:until(0), :until(5)]
}

test "what might be misread isn't guessed at" {
  line = each(
    "slat goes to the tureen",
    "salt doesn't go to the tureen",
    "salt goes from the tureen",
    "salt goes to the tureen with the pepper",
    "salt puts the olive back in the cabinet",
    "salt puts the olive and the spoon in the tureen",
    "salt takes the olive and runs past the pepper into the tureen",
    "salt is pepper",
    "salt",
    "salt and flash",
    "salt sings and pepper goes to the tureen",
    "drop it",
    "flash 6",
    "salt to tureen, flsh",
  )

  expect heard(line) fails :clause(_)
}

test "no line makes it panic" (line: Text) {
  _ = heard(line) catch _ { [] }
}

// The tests below build every clause of a kind from pieces. Each piece is marked with whether a
// clause that has it can still mean the step, and any other clause has to be asked about.

fn followed(line: Str) -> List<Sentence>? {
  some(heard(line)) catch _ { none }
}

// The clause that the butler asks about, if there is one.
fn quoted(line: Str, casting: Casting = laid_table) -> Text? {
  _ = heard(line, casting) catch unclear {
    :clause(clause) = unclear else panic("the Colonel acted last")
    return clause
  }

  none
}

const between_guest_and_verb = [
  ("", true),
  ("quietly", true),
  ("now", true),
  ("must have", true),
  ("at once", true),
  ("in the dark", true),
  ("doesn't", false),
  ("cannot", false),
  ("almost", false),
  ("might have", false),
  ("refuses to", false),
  ("is about to", false),
]

const objects_of_leaving = [
  ("the olive", true),
  ("down the olive", true),
  ("his olive", true),
  ("the wretched little olive", true),
  ("with the olive", false),
  ("without the olive", false),
  ("clutching the olive", false),
  ("the room with the olive", false),
  ("the room with olive", false),
  ("her the olive", false),
  ("no olive", false),
]

const endings_of_leaving = [
  ("", true),
  ("down", true),
  ("there", true),
  ("behind", true),
  ("gently", true),
  ("on the floor", true),
  ("behind a book of sermons", true),
  ("in the inkwell", true),
  ("in the umbrella stand", true),
  ("under an aspidistra", true),
  ("inside a suit of armour", true),
  ("into the flour bin", true),
  ("alone", false),
  ("away", false),
  ("in the lock", false),
  ("in the cabinet", false),
  ("in the cellar", false),
  ("on the chain", false),
  ("up his sleeve", false),
  ("behind his back", false),
  ("under the holly", false),
  ("to the tureen", false),
  ("in his study", false),
]

// The salt leaves the olive, in the hiding places that the ending names.
fn leaving(ending: Str, place: Name? = none) -> Sentence {
  rooms = [
    ("sermons", Room.library),
    ("inkwell", Room.study),
    ("umbrella", Room.hall),
    ("aspidistra", Room.conservatory),
    ("armour", Room.gallery),
    ("flour", Room.kitchen),
  ]

  hiding_places = rooms.filter(((word, _)) => ending.contains(word)).map(((_, room)) => room)
  :deed(Deed { who: named(:salt), action: :leave(named(:olive)), place, hiding_places })
}

test "a thing is left exactly when every part of the clause says so" {
  verb = each("puts", "hid", "stashes", "dropped", "leaves")
  for (object, is_object) in objects_of_leaving {
    for (first, is_first_fine) in endings_of_leaving {
      for (second, is_second_fine) in endings_of_leaving {
        line = "salt {verb} {object} {first} {second}"
        is_left = is_object and is_first_fine and is_second_fine
        expect (line, followed(line))
          == (line, if is_left { some([leaving("{first} {second}")]) } else { none })
      }
    }
  }
}

test "a thing is left only by a guest who does leave it, and the room is kept to be checked" {
  for (words, does) in between_guest_and_verb {
    for (ending, is_fine) in endings_of_leaving {
      line = "salt {words} put the olive {ending} in the tureen"
      expect (line, followed(line))
        == (
          line,
          if does and is_fine { some([leaving(ending, :item(:usual(:tureen)))]) } else { none },
        )
    }
  }
}

const verbs_of_going = "go goes went move moves moved walk walks walked creep creeps crept "
  + "slip slips slipped sneak sneaks sneaked enter enters entered run runs ran "
  + "return returns returned slide slides slid grope gropes groped hurry hurries hurried "
  + "tiptoe tiptoes tiptoed blunder blunders blundered glide glides glided slink slinks slunk "
  + "head heads headed come comes came cross crosses crossed dash dashes dashed "
  + "rush rushes rushed dart darts darted stroll strolls strolled step steps stepped "
  + "wander wanders wandered"

const ways_to_a_room = [
  ("to the tureen", true),
  ("the tureen", true),
  ("back into the dark old tureen", true),
  ("for the tureen", true),
  ("through the door into the tureen", true),
  ("on tiptoe into his tureen again", true),
  ("out to the tureen without a sound", true),
  ("past the tureen", false),
  ("nowhere near the tureen", false),
  ("close to the tureen", false),
  ("to the tureen door", false),
  ("to the door of the tureen", false),
  ("to listen at the tureen", false),
  ("a glance into the tureen", false),
  ("it into the tureen", false),
]

fn move_if(is_said: Bool, may_stay: Bool = false) -> List<Sentence>? {
  action: Action = if may_stay { :walk_about(named(:tureen)) } else { :go(named(:tureen)) }
  if is_said { some([:deed(Deed { who: named(:salt), action })]) } else { none }
}

test "a guest goes through a door exactly when every part of the clause says so" {
  for verb in verbs_of_going.words() {
    for (words, does) in between_guest_and_verb {
      for (way, enters) in ways_to_a_room {
        line = "the salt {words} {verb} {way}"
        may_stay = way == "the tureen"
          and ["cross", "stroll", "walk", "wander"].any(stem => verb.starts_with(stem))
        expect (line, followed(line)) == (line, move_if(does and enters, may_stay))
      }
    }
  }
}

test "with no verb of going, a guest moves only if there's no verb at all" {
  for (words, is_no_verb) in [
    ("", true),
    ("back", true),
    ("quietly over", true),
    ("looks", false),
    ("pointed", false),
    ("is drawn", false),
    ("turns his head", false),
    ("cannot", false),
  ] {
    for line in [
      "salt {words} to the tureen",
      "the salt {words} into the tureen",
      "{words} the salt to the tureen",
      "salt to the tureen {words}",
    ] {
      expect (line, followed(line)) == (line, move_if(is_no_verb))
    }
  }
}

test "a word that the game has never heard of moves nobody" (letters: List<u8>) {
  var verb = "zz"
  for letter in letters { verb.push('a' + letter % 26) }
  for preposition in ["to", "into", "in", "at"] {
    expect followed("the salt {verb}s {preposition} the tureen") is none
  }
}

test "what's only supposed or denied doesn't happen" {
  opening = each("if", "unless", "whether", "neither", "nor")
  expect followed("{opening} the salt {each("goes to the tureen", "drops the olive")}") is none
  expect followed("the salt {each("cannot", "can't", "cant")} take the olive") is none
}

test "however a subject is set off from its verb, nobody else acts" {
  earlier = each("", "pepper to gravy boat.", "pepper drops the spoon, flash,")
  pause = each("", "then", ", quietly,", ", meanwhile, ")
  (action, verb, object) = each(
    ("goes to the tureen", Verb.go, Tableware.tureen),
    ("drops the olive", Verb.leave, Tableware.olive),
  )

  before = followed(earlier) else []
  expect heard("{earlier} the salt {pause} {action}") == before + [deed(:salt, verb, object)]
  expect heard("{earlier} the vinegar and the salt {pause} {action}")
    == before + [together([:vinegar, :salt], verb, object)]
}

const actions = [
  ("went to the tureen", Verb.go, Tableware.tureen),
  ("took the olive", Verb.pick_up, Tableware.olive),
  ("dropped the olive", Verb.leave, Tableware.olive),
]

// With no guests, the subject has to be asked about.
const subjects: List<(Text, List<Tableware>)> = [
  ("but the salt", [:salt]),
  ("later on the salt", [:salt]),
  ("in the dark the salt", [:salt]),
  ("somewhere in the dark salt", [:salt]),
  ("under cover of the dark the salt", [:salt]),
  ("by now the salt", [:salt]),
  ("again with a grin salt", [:salt]),
  ("to begin with the salt", [:salt]),
  ("with a grin the salt slowly but surely", [:salt]),
  ("the pepper and the salt", [:pepper, :salt]),
  ("the pepper and then the salt", [:pepper, :salt]),
  ("the pepper and, quietly, the salt", [:pepper, :salt]),
  ("the vinegar, the pepper and the salt", [:vinegar, :pepper, :salt]),
  ("the vinegar, the pepper, and the salt then", [:vinegar, :pepper, :salt]),
  ("pepper, the salt", []),
  ("pepper, the salt then", []),
  ("the pepper. The salt", []),
  ("vinegar and pepper: the salt", []),
  ("the salt, Colonel Blunt,", []),
  ("everyone but the salt", []),
  ("every guest except the salt", []),
  ("all except for the salt", []),
  ("all apart from the salt", []),
  ("somebody other than the salt", []),
  ("the man behind the salt", []),
  ("the woman with the wretched salt", []),
  ("the guest next to the salt", []),
  ("a friend of the salt", []),
  ("it", []),
  ("at once it", []),
]

test "just the guests that a clause has as its subject act" {
  earlier = each("mustard drops the spoon.", "mustard takes the spoon and")
  for (subject, guests) in subjects {
    for (action, verb, object) in actions {
      line = "{earlier} {subject} {action}"
      deeds = heard(earlier) + [together(guests, verb, object)]
      expect (line, followed(line)) == (line, if guests.is_empty() { none } else { some(deeds) })
    }
  }
}

test "'he' is never a landmark" {
  expect heard("moving with a purpose he takes the olive") == heard("he takes the olive")
}

test "a guest who stops short of a room stays out, whichever way leads there" {
  for way in ["to", "into", "for", "toward", "towards"] {
    for before in ["", "straight", "almost", "next", "close", "anywhere but", "everywhere except"] {
      for after in ["", " again", " door", "'s door", " doors", " doorway", "'s threshold"] {
        // "Next" only says where before "to". Otherwise it says when.
        gets_there = before is "" | "straight" or (before == "next" and way != "to")
        line = "the salt heads {before} {way} the tureen{after}"
        expect (line, followed(line)) == (line, move_if(gets_there and after is "" | " again"))
      }
    }
  }

  expect followed("the salt goes through the tureen's door") == move_if(true)
  expect followed("the salt goes next door to the tureen") == move_if(true)
}

test "no deed happens after an opening that denies it" {
  for (opening, is_said) in [
    ("at that point", true),
    ("no doubt", true),
    ("at no time", false),
    ("by no means", false),
    ("there is no way", false),
    ("none of us think", false),
    ("I dont think", false),
    ("it isnt true that", false),
    ("I couldn’t say", false),
  ] {
    for (action, verb, object) in actions {
      line = "{opening} the salt {action}"
      expect (line, followed(line))
        == (line, if is_said { some([deed(:salt, verb, object)]) } else { none })
    }
  }
}

const before_taking = [
  ("with a grin", true),
  ("stoops to", true),
  ("bends down to", true),
  ("managed to", true),
  ("tries to", false),
  ("tries to just", false),
  ("fails to", false),
  ("is too scared to", false),
  ("no longer", false),
  ("wont", false),
  ("could", false),
  ("would", false),
]

const objects_of_taking = [
  ("the olive", true),
  ("up the wretched little olive", true),
  ("hold of the olive", true),
  ("the olive with a flourish", true),
  ("no olive", false),
  ("rid of the olive", false),
  ("a glimpse of the olive", false),
  ("near the olive", false),
  ("the lock with the olive", false),
  ("everything but the olive", false),
  ("it", true),
  ("hold of it", true),
  ("rid of it", false),
  ("a look at it", false),
]

test "a thing is taken exactly when every part of the clause says so" {
  verb = each("take", "picked", "gets", "stole")
  for (words, does) in between_guest_and_verb[..] + before_taking[..] {
    for (object, is_object) in objects_of_taking {
      line = "pepper drops the olive, salt {words} {verb} {object}"
      deeds: List<Sentence> = [deed(:pepper, :leave, :olive), deed(:salt, :pick_up, :olive)]
      expect (line, followed(line)) == (line, if does and is_object { some(deeds) } else { none })
    }
  }
}

test "an item is cast exactly when the words between the names equate them" (letters: List<u8>) {
  var stranger = "zz"
  for letter in letters { stranger.push('a' + letter % 26) }

  links: List<(Text, Bool)> = [
    ("is", true),
    ("is now our", true),
    ("will be", true),
    ("stands for", true),
    ("is playing", true),
    ("is cast as", true),
    ("serves as", true),
    ("is played by", true),
    ("plays the part of", true),
    ("stands by", false),
    ("is a friend of", false),
    ("is on", false),
    ("is with", false),
    ("stands beside", false),
    ("is {stranger}ing", false),
    ("was {stranger}ed by", false),
    ("{stranger}s as", false),
    ("is as {stranger}ish as", false),
  ]

  for (one, other) in [("salt", "duchess"), ("duchess", "salt")] {
    for (link, equates) in links {
      line = "the {one} {link} the {other}"
      cast: List<Sentence> = [:cast(:usual(:salt), :guest(:duchess))]
      expect (line, followed(line)) == (line, if equates { some(cast) } else { none })
    }

    expect followed("the {one} {stranger}s where the {other} is") is none
    expect followed("it is the {one} that {stranger}s the {other}") is none
  }
}

test "two deeds in one clause are asked about" {
  first = each(
    "goes to the tureen",
    "takes the olive",
    "drops the olive",
    "puts the olive in his pocket",
    "unlocks the cabinet",
    "waits",
  )

  expect followed("salt takes the spoon and {first}") is not none
  for joint in ["but", "so he", "only to", "as the pepper"] {
    for second in ["drop it", "took it", "leave the spoon", "goes to the hall", "enter the hall"] {
      line = "salt takes the spoon and {first} {joint} {second}"
      expect (line, followed(line)) == (line, none)
    }
  }
}

test "an ending that two things share is asked about, but a guest can follow with no verb" {
  verb = each("drops", "takes")
  for aside in ["", "down", "back", "together"] {
    for preposition in ["in", "into", "inside", "at", "to"] {
      ending = "{aside} {preposition} the tureen"
      line = "salt {verb} the spoon and the olive {ending}"
      expect (line, followed(line)) == (line, none)
      expect heard("salt {verb} the spoon and pepper {ending}")[1..] == heard("pepper {ending}")
    }
  }
}

// Each is marked with whether it says when an earlier deed of its sentence was done.
const times = [
  ("after the flash", true),
  ("after the next flash", true),
  ("after flash 2", true),
  ("after the lights come on", true),
  ("following the lightning", true),
  ("following the third flash", true),
  ("before the fourth flash", true),
  ("before the lights come on", true),
  ("but shortly after the first flash", true),
  ("just before flash 3", true),
  ("a moment after the flash", true),
  ("flash", false),
  ("the third flash", false),
  ("the following flash", false),
  ("at the third flash", false),
  ("at the following flash", false),
  ("during the flash", false),
  ("by flash 4", false),
  ("lightning flashes soon after", false),
  ("the lights come on", false),
]

// Each is marked with whether it has a deed in its last sentence.
const openings = [
  ("salt goes to the tureen", true),
  ("salt and pepper take the olive", true),
  ("salt drops the olive, flash", true),
  ("salt waits", true),
  ("salt unlocks the cabinet", true),
  ("salt takes the olive. And the spoon", true),
  ("flash", false),
  ("the sugar is the colonel", false),
  ("salt goes to the tureen. Flash", false),
]

test "a time is asked about exactly when it ends a sentence, too late for a deed that it dates" {
  (opening, has_deed) = each(openings)
  for (time, dates_a_deed) in times {
    for joint in [",", ":", "and", ", then", ".", "!", ";", ". And", ", quietly."] {
      for (ending, ends_sentence, sequel) in [
        ("", true, ""),
        (", quietly,", true, ""),
        (".", true, "pepper waits"),
        ("!", true, "pepper waits"),
        (", then;", true, "flash"),
        (",", false, "pepper waits"),
        (":", false, "pepper waits"),
        ("and", false, "flash"),
      ] {
        line = "{opening} {joint} {time} {ending} {sequel}"
        is_same_sentence = not joint.bytes.any(byte => byte is '.' | '!' | ';')
        if has_deed and dates_a_deed and is_same_sentence and ends_sentence {
          expect (line, quoted(line)) == (line, some("{time}"))
        } else {
          in_order = heard(opening) + heard(time) + (followed(sequel) else [])
          expect (line, followed(line)) == (line, some(in_order))
        }
      }
    }
  }
}

// All that README.md lists as a denial or a supposition.
const denials = "no not none never can't cannot nobody neither nor if unless whether refuses "
  + "pretends nearly hardly scarcely barely doubt"

test "a denial stops a line of any kind, wherever it's put" {
  sentence = each(
    "no doubt the salt goes from the gravy boat into the tureen",
    "salt to tureen",
    "the salt and the pepper stoop to take the olive , quietly , and the spoon",
    "he puts the olive in his pocket",
    "the salt hides the olive in the inkwell",
    "the salt waits but slowly",
    "the salt unlocks the cabinet",
    "the sugar is the Colonel",
    "lightning splits the sky",
    "after the third flash",
    "the lights come on",
  )

  expect followed(sentence) is not none
  words = sentence.words().map(word => "{word}")
  for denial in denials.words() {
    for at in 0..=words.size {
      line = "{words[..at].join(" ")} {denial} {words[at..].join(" ")}"
      expect (line, followed(line)) == (line, none)
    }
  }
}

test "the cabinet isn't opened in passing, where nobody would check it" {
  first = each("goes to the tureen", "takes the olive", "waits", "opens the door")
  for second in [
    "but opens the cabinet",
    "but unlocked the old cabinet",
    "so he opened the cabinet",
  ] {
    line = "salt {first} {second}"
    expect (line, followed(line)) == (line, none)
  }

  expect heard("salt goes to the tureen to open the cabinet") == [deed(:salt, :go, :tureen)]
  expect heard("salt takes the olive from the newly opened cabinet")
    == [deed(:salt, :pick_up, :olive)]
}

test "a fetched item answers to its whole name, and the others still answer to theirs" {
  (name, title) = each(
    ("wine glass", "wine glass"),
    ("the wretched old Wine Glass", "wine glass"),
    ("the glass", "glass"),
    ("the red wine", "red wine"),
    ("the red wine glass", "wine glass"),
    ("the butter knife", "butter knife"),
    ("the butter", "butter dish"),
    ("the butter dish", "butter dish"),
    ("jelly", "jelly"),
  )

  line = each("{name} goes to the hall", "{name}, quietly, waits", "move {name} to the hall")
  [:deed(Deed { who: some(:item(item)), .. })] =
    heard(line, full_table())[..] else panic("no item acts")
  expect full_table().title(item) == title
}

test "a clause with a fetched name, or with half of one, is quoted as it was said" {
  clause = each(
    "the vase is the vicar",
    "the crystal goes to the hall",
    "the crystal old vase goes to the hall",
    "the crystal vase sings",
    "all but jelly go to the hall",
  )

  expect quoted(clause, full_table()) == clause
}

// A guest's deeds in each of README.md's wordings, for a line in which "it" is the teaspoon.
fn deeds_in_every_wording() -> List<Text> {
  var all = List<Text>()
  for thing in ["the olive", "olive", "it"] {
    for verb in "takes|picked up|grabs|stole|gets hold of|snatches up|pocket|pockets".split('|') {
      all.push("{verb} {thing}")
    }

    for verb in "drops|puts down|hid|stashes|left|left behind".split('|') {
      all.push("{verb} {thing}")
    }

    all += ["picks {thing} up", "takes {thing} out", "takes out {thing}"]
    all += ["slips {thing} into his coat", "puts {thing} in his coat pocket"]
  }

  for verb in "goes|crept|head|steps|tiptoe|cross|slips".split('|') {
    for way in "to|back into|left into|for|through|across|like a cat into".split('|') {
      all.push("{verb} {way} the tureen")
    }
  }

  all
    + ["drops his olive", "enters the tureen", "wait", "stayed", "remains in the tureen"]
    + ["unlocks the cabinet", "opened the cabinet", "open the cabinet", "opened cabinet"]
    + ["unlocks it", "opens the door"]
}

// Whatever else a clause can tell of, which has a subject of its own.
const whole_clauses = [
  "the cabinet opens",
  "the cabinet is unlocked",
  "clue 8 is a lie",
  "he is in the hall",
  "pepper back to the hall",
  "the sugar is the Vicar",
]

fn after_taking(clause: Str) -> List<Sentence>? { followed("salt takes the spoon and {clause}") }

test "every deed is followed by itself, and none beside a time" {
  time = each(
    "at the first flash",
    "in a flash",
    "after the flash",
    "when the lightning flashes",
    "as lightning flashed",
    "by flash 3",
    "during the enormous flash",
    "as the lights go out",
    "when the lights come on",
  )

  for deed in deeds_in_every_wording() + whole_clauses.map(clause => "{clause}") {
    expect (deed, after_taking(deed)?.size) == (deed, 2)
    for clause in ["{time} {deed}", "{time} quietly {deed}", "{deed} {time}", "now {deed} {time}"] {
      expect (clause, after_taking(clause)) == (clause, none)
    }
  }
}

test "no deed is followed beside another" {
  first = each(
    "goes to the gravy boat",
    "takes the olive",
    "drops it",
    "puts it in his pocket",
    "unlocks the cabinet",
    "opens the door",
    "waits",
    "salt is in the gravy boat",
  )

  for joint in ["but", "but quietly", "so", "so he"] {
    for deed in deeds_in_every_wording() {
      clause = "{first} {joint} {deed}"
      expect (clause, after_taking(clause)) == (clause, none)
    }
  }

  for other in whole_clauses {
    for clause in ["{first} but {other}", "{first} as {other}", "{other} so salt {first}"] {
      expect (clause, after_taking(clause)) == (clause, none)
    }
  }

  for step in [
    "to pick up the olive",
    "to get hold of it",
    "to put down the olive",
    "to head for the hall",
    "before taking the olive",
    "dropping it",
    "before creeping back into the hall",
  ] {
    expect (first, step, after_taking("{first} {step}")) == (first, step, none)
  }

  expect after_taking("dropping it salt {first}") is none
}

test "each rule for a second deed finds one that the other misses" {
  (first, clause, is_adjacent) = each(
    (Verb.stay, "waits to open it", true),
    (Verb.go, "goes to the hall but enters the gallery", true),
    (Verb.pick_up, "takes the key on tiptoe into the hall", true),
    (Verb.stay, "waits but picks up the key", false),
  )

  rest = tokens_of(words_in(clause))[1..]
  expect has_verb_with_object(first, rest) == is_adjacent
  expect deeds_in(rest).any(other => other != :go or first != :go) == not is_adjacent
  expect after_taking(clause) is none
}

test "a word that only looks like a deed doesn't stop a clause" {
  (clause, plainly) = each(
    ("goes left into the hall", "goes to the hall"),
    ("goes step by step into the hall", "goes to the hall"),
    ("goes through the half open door into the hall", "goes to the hall"),
    ("goes through the door that opens into the hall", "goes to the hall"),
    ("goes to the hall to wait", "goes to the hall"),
    ("goes to the hall to take a look at it", "goes to the hall"),
    ("goes to the hall without dropping it", "goes to the hall"),
    ("taking care he goes to the hall", "he goes to the hall"),
    ("takes the olive on tiptoe in the hall", "takes the olive in the hall"),
    ("takes the olive that was left in the hall", "takes the olive in the hall"),
    ("takes the olive which remains in the hall", "takes the olive in the hall"),
    ("takes the olive from the now unlocked cabinet", "takes the olive"),
    ("stays put in the hall open mouthed", "stays in the hall"),
    ("opens the cabinet with the key", "opens the cabinet"),
    ("at the end of a long wait the lightning flashes", "flash"),
    ("go on to the third flash", "flash 3"),
    ("lightning takes everyone unawares", "flash"),
    ("a flash leaves everyone blinking", "flash"),
    ("lightning opens the sky", "flash"),
    ("lightning tears open the sky", "flash"),
    ("the lights all stay off", "the lights go out"),
  )

  expect after_taking(clause) == heard("salt takes the spoon and {plainly}")
}
