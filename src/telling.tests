import ./samples { colonel_did_it, open_case, told }

test "whoever took the jewel confesses, once every clue is explained" {
  expect told(open_case(), colonel_did_it).culprit() == :colonel
  expect told(open_case(), colonel_did_it[..each(0..colonel_did_it.size)]).culprit() is none
}

test "another account of the same evidence is accepted, even with another thief" {
  duchess_did_it: List<Step> = [
    :go(:colonel, :gallery),
    :flash,
    :go(:duchess, :library),
    :go(:colonel, :hall),
    :flash,
    :pick_up(:duchess, :key),
    :go(:duchess, :hall),
    :flash,
    :go(:duchess, :study),
    :flash,
    :pick_up(:duchess, :jewel),
    :leave(:duchess, :key),
    :go(:duchess, :conservatory),
    :flash,
  ]

  expect told(open_case(), duchess_did_it).culprit() == :duchess
}

test "an objection names the impossibility, or every clue that clashes" {
  var telling = Telling(open_case())
  clues = open_case().clues
  expect telling.tell(:go(:colonel, :kitchen)) == :impossible(:no_door(:colonel, :kitchen))
  expect telling.tell(:go(:duchess, :gallery)) == :clashes([clues[3]])
  expect telling.tell(:flash) == :clashes([clues[6]])
  expect telling == Telling(open_case())

  telling = told(open_case(), [:go(:colonel, :library), :flash, :flash, :flash, :flash])
  expect telling.tell(:flash) == :clashes([clues[1], clues[2], clues[4]])
}

test "backing up finds everything as it was" {
  count = each(0..colonel_did_it.size)
  var telling = told(open_case(), colonel_did_it)
  telling.back_up(count)
  expect telling == told(open_case(), colonel_did_it[..count])
}
