import ./samples { colonel_did_it, open_case, told }

// The interruption that the step draws, after the others, as one line.
fn interruption(steps: [Step], step: Step) -> Text {
  var telling = told(open_case(), steps), page = Page {}
  objection = telling.tell(step) else panic("nobody objects")
  interrupt(edit page, telling, step, objection)
  page.lines.join(" ").words().list().join(" ")
}

test "an impossible step is explained by the guest who would have to take it" {
  expect interruption([], :go(:vicar, :gallery))
    == `The Vicar coughs gently. "Forgive me. There's no door from the conservatory to the `
      + `gallery, and I don't walk through walls." (That's physically impossible.)`
  expect interruption([:go(:vicar, :study)], :pick_up(:vicar, :jewel))
    .contains("locked cabinet. You have the key lying in the library.")
}

test "a witness says what the telling has instead, and the clue is quoted with its number" {
  expect interruption([], :flash)
    == `Miss Vane laughs. "Darling, no. You have Colonel Blunt in the hall." Clue 7. Miss Vane: `
      + `"At the first flash I was in the gallery, and could see that nobody was in the hall."`
  expect interruption([:go(:actress, :hall)], :flash).contains("You have me in the hall.")
}

test "each unexplained clue is raised at the end" {
  said = interruption([:go(:colonel, :library), :flash, :flash, :flash, :flash], :flash)
  expect said.count("Clue ") == 3
  expect said.contains(`You have the jewel still in its cabinet in the study." Clue 2.`)
  expect said.contains(`You have the key lying in the library." Clue 3.`)
  expect said.contains(`You haven't explained the rug." Clue 5.`)
}

test "the verdict names the item that stands for the thief" {
  var casting = Casting(), page = Page {}
  casting.cast(:pepper, :guest(:colonel))
  confess(edit page, told(open_case(), colonel_did_it), casting, :colonel)
  expect page.lines.last() == "THE PEPPER POT DID IT."
}
