// A house and an evening that several modules' tests share.
import ./house { Door, House }
import ./scene { Scene }

//  library - hall    - study (cabinet)
//     |        |         |
//  kitchen - gallery   conservatory
pub fn manor() -> House {
  House {
    plan: [:library, :hall, :study, :kitchen, :gallery, :conservatory],
    doors: [
      Door { one: :library, other: :hall },
      Door { one: :hall, other: :study },
      Door { one: :kitchen, other: :gallery },
      Door { one: :library, other: :kitchen },
      Door { one: :hall, other: :gallery },
      Door { one: :study, other: :conservatory },
    ],
    cabinet: :study,
  }
}

// The rooms are those of the Colonel, the Duchess, the Vicar and Miss Vane.
pub fn opening() -> Scene {
  Scene { rooms: [:hall, :kitchen, :conservatory, :gallery], key: :lying(:library) }
}
