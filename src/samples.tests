// A house, an evening and a table that several modules' tests share.
import ./casting { Casting }
import ./clues { Sighting }
import ./house { Door, House }
import ./mystery { Mystery }
import ./scene { Scene, Step }
import ./telling { Case, Telling }

//  library - hall    - study (cabinet)
//     |        |         |
//  kitchen - gallery   conservatory
pub fn manor() -> House {
  House {
    plan: [:library, :hall, :study, :kitchen, :gallery, :conservatory],
    doors: [
      Door { one: :library, other: :hall },
      Door { one: :hall, other: :study },
      Door { one: :kitchen, other: :gallery },
      Door { one: :library, other: :kitchen },
      Door { one: :hall, other: :gallery },
      Door { one: :study, other: :conservatory },
    ],
    cabinet: :study,
  }
}

// The rooms are those of the Colonel, the Duchess, the Vicar and Miss Vane.
pub fn opening() -> Scene {
  Scene { rooms: [:hall, :kitchen, :conservatory, :gallery], key: :lying(:library) }
}

// Either the Colonel or the Duchess could have done this one.
pub fn open_case() -> Case {
  Case {
    house: manor(),
    opening: opening(),
    clues: [
      :one_hand,
      :missing(:jewel),
      :found(:key, :study),
      :cobweb(Door { one: :kitchen, other: :gallery }),
      :rug(:gallery, :hall),
      :sighting(Sighting { witness: :vicar, time: 2, room: :conservatory, view: :empty(:study) }),
      :sighting(Sighting { witness: :actress, time: 1, room: :gallery, view: :empty(:hall) }),
    ],
  }
}

pub const colonel_did_it: List<Step> = [
  :go(:colonel, :library),
  :pick_up(:colonel, :key),
  :flash,
  :go(:colonel, :hall),
  :go(:actress, :hall),
  :flash,
  :go(:colonel, :study),
  :pick_up(:colonel, :jewel),
  :leave(:colonel, :key),
  :flash,
  :flash,
  :flash,
]

// The Colonel adds clue 8, which is false in `colonel_did_it`, and clue 9, which is true there.
pub fn lying_case() -> Case {
  var case = open_case()
  case.clues += [
    :sighting(Sighting { witness: :colonel, time: 3, room: :hall, view: :company(:actress) }),
    :sighting(Sighting { witness: :colonel, time: 4, room: :study, view: :alone }),
    :one_lie,
  ]

  case
}

// A call in `lying_case`.
pub fn call_of(number: Int) -> Step {
  :call(lying_case().call(number) else panic("no such statement"))
}

// Tells steps that nobody should object to.
pub fn told(take case: Case, steps: [Step]) -> Telling {
  var telling = Telling(case)
  for step in steps { expect telling.tell(step) is none }
  telling
}

// The case that the program deals for a number.
pub fn dealt(number: Int, has_liar: Bool) -> Mystery {
  if has_liar { mystery.generate_with_liar(number) } else { mystery.generate(number) }
}

// Every item that there can be is on it, and nothing is cast.
pub fn full_table() -> Casting {
  var casting = Casting()
  for title in ["wine glass", "glass", "crystal vase", "butter knife", "jelly", "red wine"] {
    casting.fetch(title)
  }

  casting
}
