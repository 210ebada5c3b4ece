// The lists of words that the game's rules look for. To teach the game a word, add it to its list.
// No fetched item can then take it as a name. In a list of phrases, a "/" comes between them.

pub table WordList     | words: Str = name {
  // Verbs, each in just one of these. vocabulary.stet says which deed each list tells of.
  going                | """
    go goes went move moves moved creep creeps crept sneak sneaks sneaked run runs ran
    return returns returned slide slides slid grope gropes groped hurry hurries hurried
    tiptoe tiptoes tiptoed blunder blunders blundered glide glides glided
    slink slinks slunk slinked head heads headed come comes came dash dashes dashed
    rush rushes rushed dart darts darted step steps stepped
    """
  entering             | "enter enters entered"
  // These can take a guest about a room with no preposition, as in "crosses the hall".
  roaming              | """
    cross crosses crossed stroll strolls strolled walk walks walked wander wanders wandered
    """
  slipping             | "slip slips slipped"
  taking               | """
    take takes took pick picks picked grab grabs grabbed steal steals stole get gets got
    snatch snatches snatched
    """
  pocketing            | "pocket pockets pocketed"
  putting              | "drop drops dropped hide hides hid put puts stash stashes stashed"
  leaving              | "leave leaves left"
  staying              | "stay stays stayed wait waits waited remain remains remained"
  unlocking            | "unlock unlocks unlocked open opens opened"

  // Any clause.
  adjectives           | """
    big brass dark great harbottle heavy iron little old precious red small stolen
    """
  articles             | "the a an"
  // These are sure to be no verb, and can't take back what the clause says.
  asides               | """
    across again all alone along back both down each first herself himself just later off on over
    please soon straight together too up
    """
  before_an_object     | "the it his her"
  // A sentence that began with one of these could be taken for a command.
  commands             | "back fetch retell strike undo"
  // Verbs that are often nouns, or describe one.
  doubtful_verbs       | """
    cross dash head hurry open opened pocket pockets run rush step tiptoe unlocked wait walk
    """
  // Each can begin another part of a clause.
  joints               | "after as before but since so until when"
  // These only finish an item's name.
  name_endings         | "pot cellar dish bowl board lump ring"
  phrase_openers       | "a an from her his its of on that the this with"
  possessives          | "his her"
  // Prepositions that aren't read. They make what follows a landmark, and not the one who's meant.
  relations            | """
    about above against among amongst around behind below beneath beside besides between beyond but
    by except for like near of opposite outside past than under underneath unlike with without
    """
  spells               | "spell spells"

  // Who acts.
  before_a_subject     | "again begin just later soon start to"  // "To begin with the Colonel goes"
  // What can come between a guest and a verb, as in "must have crept" or "at once goes".
  before_a_verb        | "did do does had has have must will at last once still in dark darkness"

  // Casting.
  casting_words        | """
    acts again cast dear for my our playing poor representing serves shaker still that this your
    """
  // These may have one of `casting_links` after them, as in "is played by" or "plays the part of".
  casting_phrases      | "part played represented role"
  casting_links        | "by of"

  // Calling a lie.
  is_or_was            | "is was"

  // Going.
  about_a_room         | "across along down up"
  doors                | "door doors doorway entrance keyhole threshold"
  inside_a_room        | "in inside through"
  // Anywhere on the way to the room.
  not_going_in         | "close glance halfway look near nowhere"
  not_quite            | "almost but except next"  // Just ahead of the word that leads to the room.
  on_the_way           | "door doors doorway next through toward towards"
  // These begin an order from a player who may be thinking of the table, and not of the last guest.
  ordering             | "move slide"
  towards              | "for through toward towards"

  // Taking.
  before_what_is_taken | "out / hold of / possession of"
  doubts               | "almost can could may might should would"
  from_a_pocket        | "from out"
  reaching_a_pocket    | "from into out"
  // A guest who does one of these "to take" a thing takes it, unlike one who "tries to".
  ways_to_take         | """
    bend bends bent kneel kneels knelt manage manages managed pause pauses paused
    reach reaches reached stoop stoops stooped stop stops stopped
    """
  taking_out           | "out / out his / out her"   // "Takes out his key"
  where_in_a_pocket    | "deep inside of one under"  // "From deep inside one of his pockets"
  which_pocket         | "inside of"                 // "From his inside pocket"

  // Putting.
  in_a_room            | "in into inside at"
  inward               | "in into inside"
  // What may follow a thing that's left, apart from a room or a hiding place.
  resting_places       | "on the floor / down / there / behind"
  stowing              | "back away deep"  // "Puts it away in his pocket"
  which_thing          | "his her that"

  // A second deed in a clause.
  after_a_subject      | "all had has have is still was will"  // "The lights all stay off"
  // Prepositions that can make a time of what follows, as in "during the flash".
  dating               | "after at before by during following in on since till until upon with"
  not_a_guest          | "flash lightning lights that which"
  not_doing            | "of than without"  // "Without dropping it"

  // Flashes.
  after_or_before      | "after following before"
  definite             | "the that this"
  during               | "at during following in since"
  fading               | "fades faded"
  // Phrases that only sound like one flash.
  figures_of_speech    | """
    ahead of / as a flash / fast as / last flash / like a flash / like lightning / prior to /
    quick as / a second lightning
    """
  flash_nouns          | "flash lightning"
  flashes              | "flashes flashed"
  flashing             | "flash flashes flashed"
  holding_back         | "before by"
  // Phrases in which the words of `not_one_flash` do no harm.
  idioms               | "at last / at once / once again / once more"
  in_a_flash           | "in a flash"
  it_again             | "it again"  // "It flashes again"
  kinds_of_flash       | "big blinding brief bright brilliant dazzling great sudden terrible vivid"
  // What may lead up to "the flash" or "the third flash", if the story is to get there.
  leading_to_a_flash   | """
    after again also as at before but by came come comes during in is last later meanwhile now on
    once reach s since so soon till to until upon was with
    """
  new_flash            | "a another following next"
  not_that_flash       | "next following the a another"  // "After the next flash"
  // Words that count flashes, deny them, or name one in a way that isn't read.
  not_one_flash        | """
    one two three four five six seven eight nine ten once twice thrice times both couple double
    dozen each every few many pair several fifth sixth seventh eighth ninth tenth final last
    previous same between ceased ceases stopped stops
    """
  numbered             | "flash lightning number"  // "Flash 3"
  ranked               | "lightning time"          // "The third time"
  sources_of_light     | "lightning lights"
  that_or_this         | "that this"
  the_or_a             | "the a"
  time_for             | "now time"  // "Now for the flash"
  which_flash          | "a another any first following fourth next second that the third this"

  // The lights.
  about_the_lights     | """
    after again all are as at before blaze blazed but by came come comes electric flicker flickered
    go house in just last lights meanwhile more next now once over so soon switch switched the till
    turn turned until went were when
    """
  lights_coming_on     | "on up back return returned restored"
  lights_going_out     | "out off fail failed"
  the_lights           | "the lights"

  // Words that a rule looks for by themselves. Each is spelled as its name.
  after
  as
  behind
  but
  by
  clue
  door
  doubt
  down
  flash
  following
  for
  from
  her
  him
  his
  house
  lie
  lightning
  lights
  next
  no
  now
  of
  open
  out
  s  // What's left of "the study's".
  stand
  the
  through
  to
  up
  wait
  without
}

pub fn WordList.phrases(self) -> List<Str> { @words.split('/').map(phrase => phrase.trim()) }
