import ./samples { call_of, colonel_did_it, lying_case, open_case, told }

test "whoever took the jewel confesses, once every clue is explained" {
  expect told(open_case(), colonel_did_it).culprit() == :colonel
  expect told(open_case(), colonel_did_it[..each(0..colonel_did_it.size)]).culprit() is none
}

test "another account of the same evidence is accepted, even with another thief" {
  duchess_did_it: List<Step> = [
    :go(:colonel, :gallery),
    :flash,
    :go(:duchess, :library),
    :go(:colonel, :hall),
    :flash,
    :pick_up(:duchess, :key),
    :go(:duchess, :hall),
    :flash,
    :go(:duchess, :study),
    :flash,
    :pick_up(:duchess, :jewel),
    :leave(:duchess, :key),
    :go(:duchess, :conservatory),
    :flash,
  ]

  expect told(open_case(), duchess_did_it).culprit() == :duchess
}

test "an objection names the impossibility, or every clue that clashes" {
  var telling = Telling(open_case())
  clues = open_case().clues
  expect telling.tell(:go(:colonel, :kitchen)) == :impossible(:no_door(:colonel, :kitchen))
  expect telling.tell(:go(:duchess, :gallery)) == :clashes([clues[3]])
  expect telling.tell(:flash) == :clashes([clues[6]])
  expect telling == Telling(open_case())

  telling = told(open_case(), [:go(:colonel, :library), :flash, :flash, :flash, :flash])
  expect telling.tell(:flash) == :clashes([clues[1], clues[2], clues[4]])
}

test "backing up finds everything as it was" {
  count = each(0..colonel_did_it.size)
  var telling = told(open_case(), colonel_did_it)
  telling.back_up(count)
  expect telling == told(open_case(), colonel_did_it[..count])
}

test "only a statement can be called, and only where somebody lies" {
  number = each(-1..=11)
  expect (lying_case().call(number) is not none) == (6 <= number <= 9)
  expect open_case().call(number) is none
}

test "the liar confesses, wherever the call comes before its flash" {
  count = each(0..=9)
  steps = colonel_did_it[..count] + [call_of(8)] + colonel_did_it[count..]
  expect told(lying_case(), steps).culprit() == :colonel
}

test "a statement has to be true until it's called, and false from then on" {
  clues = lying_case().clues
  var telling = told(lying_case(), colonel_did_it[..9])
  expect telling.tell(:flash) == :clashes([clues[7]])

  telling = told(lying_case(), [call_of(7), :go(:colonel, :library)])
  expect telling.tell(:flash) == :clashes([clues[6]])
}

test "there's one lie, it's the thief's, and it's called in time" {
  clues = lying_case().clues
  var telling = told(lying_case(), colonel_did_it[..3])
  expect telling.tell(call_of(6)) == :clashes([:one_lie])
  expect telling.tell(call_of(7)) == :clashes([clues[6], :one_lie])
  expect telling.tell(call_of(8)) is none
  expect telling.tell(call_of(9)) == :clashes([:one_lie])

  telling = told(lying_case(), [call_of(6), :go(:colonel, :library)])
  expect telling.tell(:pick_up(:colonel, :key)) == :clashes([:one_lie])

  telling = told(Case { ..open_case(), clues: [:one_lie] }, colonel_did_it[..11])
  expect telling.tell(:flash) == :clashes([:one_lie])
}

test "backing up over a call leaves no trace of it" {
  var telling = told(lying_case(), colonel_did_it[..3] + [call_of(each(8, 9))])
  telling.back_up(3)
  expect telling == told(lying_case(), colonel_did_it[..3]) and telling.call() is none
}
