// How the guests interrupt, and how one of them confesses.
import ./casting { Casting }
import ./clues { Clue, Sighting }
import ./evidence
import ./house { Guest, Thing }
import ./page { Page, capitalized, listed }
import ./scene { Impossibility, Scene, Step }
import ./telling { Objection, Telling }

table manners(guest: Guest) -> [Str; 3] {
  :colonel => ["thumps the table", "turns the colour of the port", "snorts"]
  :duchess => ["raises her lorgnette", "lays down her fork", "draws herself up"]
  :vicar   => ["coughs gently", "lifts a timid finger", "looks pained"]
  :actress => ["laughs", "blows a smoke ring", "rolls her eyes"]
}

table outcry(guest: Guest) -> [Str; 3] {
  :colonel => ["Poppycock!", "Rot!", "Now look here!"]
  :duchess => ["Certainly not.", "How very inventive.", "I think not."]
  :vicar   => ["Forgive me.", "Oh dear, no.", "I hate to be a nuisance."]
  :actress => ["Darling, no.", "Who wrote this?", "Sweet, but wrong."]
}

data Protest { speaker: Guest, words: Text }

fn name_as_said_by(speaker: Guest, guest: Guest) -> Text {
  if guest == speaker { "me" } else { guest.title }
}

fn whereabouts(speaker: Guest, telling: Telling, thing: Thing) -> Text {
  place = match telling.scene.spot_of(thing) {
    :cabinet => "still in its cabinet in the {telling.case.house.cabinet.title}"
    :lying(room) => "lying in the {room.title}"
    :pocket(guest) => if guest == speaker { "in my pocket" } else { "in {guest.title}'s pocket" }
  }

  "You have the {thing} {place}."
}

fn placing(speaker: Guest, scene: Scene, guest: Guest) -> Text {
  "You have {name_as_said_by(speaker, guest)} in the {scene.room_of(guest).title}."
}

fn against_nature(telling: Telling, reason: Impossibility) -> Protest {
  scene = telling.scene
  (speaker, words): (Guest, Text) = match reason {
    :lights_are_on => (:duchess, "The lights were on by then, and we were all watching.")
    :already_there(guest, room) =>
      (guest, "I can't go into the {room.title} when I'm in it already.")
    :no_door(guest, room) => (
      guest,
      "There's no door from the {scene.room_of(guest).title} to the {room.title}, "
        + "and I don't walk through walls.",
    )
    :too_far(guest) => (
      guest,
      "You've already had me grope as far as the {scene.room_of(guest).title}. "
        + "Nobody could manage two doors in one spell of darkness.",
    )
    :out_of_reach(guest, thing) => (
      guest,
      "I can't pick that up. {placing(guest, scene, guest)} {whereabouts(guest, telling, thing)}",
    )
    :locked(guest) => (guest, "I can't open a locked cabinet. {whereabouts(guest, telling, :key)}")
    :not_carried(guest, thing) =>
      (guest, "I can't leave what I haven't got. {whereabouts(guest, telling, thing)}")
  }

  Protest { speaker, words }
}

// Says what the witness would have seen instead, in the player's version.
fn discrepancy(telling: Telling, sighting: Sighting) -> Text {
  (scene, witness) = (telling.scene, sighting.witness)
  if scene.room_of(witness) != sighting.room { return placing(witness, scene, witness) }

  match sighting.view {
    :alone => {
      others = scene.guests_in(sighting.room).filter(guest => guest != witness)
      "You have {listed(others.map(guest => "{guest.title}"))} in there with me."
    }
    :company(guest) => placing(witness, scene, guest)
    :empty(room) =>
      "You have {listed(scene.guests_in(room).map(guest => "{guest.title}"))} in the {room.title}."
    :figure(figure, room) => "You have no {figure} in the {room.title}."
    :key_in(_) | :no_key_in(_) => whereabouts(witness, telling, :key)
    :cabinet_full | :cabinet_empty => whereabouts(witness, telling, :jewel)
  }
}

fn against_one_lie(telling: Telling, step: Step) -> Text {
  match (step, telling.call()) {
    (:flash, _) => "You haven't said which of us lied."
    (:call(_), some(standing)) => "You've already called clue {standing.number} a lie."
    else => "You can't have one of us lie and another steal."
  }
}

// A clue that's nobody's in particular is raised by whoever the step is about, or else a bystander.
fn against_clue(telling: Telling, step: Step, clue: Clue, bystander: Guest) -> Protest {
  anyone = step.actor() else bystander
  (speaker, words): (Guest, Text) = match clue {
    :sighting(sighting) if step is :call(_) or telling.call()?.statement == sighting =>
      (sighting.witness, "You have it all just as I said.")
    :sighting(sighting) => (sighting.witness, discrepancy(telling, sighting))
    :dog(_, _) => (anyone, "That animal would have barked the house down at me.")
    :cobweb(_) => (anyone, "I'd have come out wearing that cobweb.")
    :one_hand => (anyone, "You've already had someone else's hands on the key.")
    :found(thing, _) | :missing(thing) => (anyone, whereabouts(anyone, telling, thing))
    :token(guest, room) => (guest, "You never once have me set foot in the {room.title}.")
    :rug(_, _) => (anyone, "You haven't explained the rug.")
    :one_lie => (anyone, against_one_lie(telling, step))
  }

  Protest { speaker, words }
}

// `variety` is any number, and chooses among the guest's mannerisms.
fn speak(edit page: Page, protest: Protest, variety: Size) {
  Protest { speaker, words } = protest
  manner = "{capitalized(speaker.title)} {manners(speaker)[variety % 3]}."
  page.paragraph("{manner} \"{outcry(speaker)[variety / 2 % 3]} {words}\"")
}

// Writes the objection that the step drew, with what it rests on under each protest.
pub fn interrupt(edit page: Page, telling: Telling, step: Step, objection: Objection) {
  match objection {
    :impossible(reason) => {
      speak(edit page, against_nature(telling, reason), telling.beats.size)
      page.say("(That's physically impossible.)")
    }
    :clashes(cited) => for clue in cited {
      at = telling.case.clues.find(clue) else panic("the judge only cites the case's clues")
      bystander = Guest.all[at % Guest.all.size]
      speak(edit page, against_clue(telling, step, clue, bystander), telling.beats.size + at)
      page.item("  Clue {at + 1}. ", evidence.wording(clue, telling.case.house.cabinet))
    }
  }
}

fn confession(guest: Guest) -> Text {
  match guest {
    :colonel => "Dash it all, yes. It was a horse called Certainty. I had the mess funds on him, "
      + "and he's still running."
    :duchess => "One does not steal one's own grandmother's ruby. One collects it. "
      + "She lost it at whist in 1874, and she was cheated."
    :vicar => "It was the church roof. I prayed for a sign, you see, and that very moment "
      + "the lights went out."
    :actress => "Eleven years I've played the maid who finds the body. I wanted the big scene, "
      + "just once. How was I?"
  }
}

pub fn confess(edit page: Page, telling: Telling, casting: Casting, culprit: Guest) {
  proved require telling.culprit() == culprit

  prop =
    casting.item_for(:guest(culprit)).map(item => "the {casting.title(item)}") else culprit.title
  page.paragraph("Nobody objects. One by one, the guests turn to look at {prop}.")
  page.paragraph("{capitalized(culprit.title)} breaks the silence. \"{confession(culprit)}\"")
  if telling.scene.jewel is :pocket(_) {
    page.paragraph("The ruby rolls across the tablecloth, and comes to rest against your plate.")
  }

  page.paragraph("{prop.upper_ascii()} DID IT.")
}
