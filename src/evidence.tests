fn colonel_says(time: Time, view: clues.View) -> Text {
  wording(:sighting(Sighting { witness: :colonel, time, room: :hall, view }), :study)
}

test "a statement gives the time, the witness's room and what they saw" {
  expect colonel_says(1, :alone) == `Colonel Blunt: "At the first flash I was alone in the hall."`
  expect colonel_says(5, :company(:vicar))
    == `Colonel Blunt: "When the lights came on I was in the hall with the Vicar."`

  for (view, ending) in [
    (clues.View.empty(:study), "could see that nobody was in the study"),
    (:figure(:woman, :study), "glimpsed a woman in the study"),
    (:key_in(:hall), "saw the key lying there"),
    (:no_key_in(:library), "could see that the key wasn't lying in the library"),
    (:cabinet_full, "saw the jewel still in its cabinet"),
    (:cabinet_empty, "saw that the cabinet was empty"),
  ] {
    expect colonel_says(4, view)
      == "Colonel Blunt: \"At the fourth flash I was in the hall, and {ending}.\""
  }
}

test "a rug gives its direction, and the dog its friend" {
  expect wording(:rug(:hall, :study), :study).ends_with("from the hall into the study.")
  expect wording(:dog(:hall, :vicar), :study).ends_with("except the Vicar.")
}

test "different clues never read alike" (one: Clue, other: Clue) {
  expect (wording(one, :study) == wording(other, :study)) == (one == other)
}
