import ./samples { colonel_did_it, open_case, told }

test "finds an account for each guest who could have done it" {
  thief = each(Guest.colonel, Guest.duchess)
  steps = ending_with(Telling(open_case()), thief) else panic("no account")
  expect told(open_case(), steps).culprit() == thief
}

test "finds none for a guest who couldn't" {
  expect ending_with(Telling(open_case()), :vicar) is none
}

test "finishes a telling from any point, in the fewest steps" {
  count = each(0..=colonel_did_it.size)
  rest = ending(told(open_case(), colonel_did_it[..count])) else panic("no ending")
  expect told(open_case(), colonel_did_it[..count] + rest).culprit() == :colonel
  expect count + rest.size == colonel_did_it.size
}

test "knows a dead end before anyone objects" {
  expect ending(told(open_case(), [:go(:colonel, :library), :flash, :flash, :flash, :flash]))
    is none
}
