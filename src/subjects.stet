// Whom "he", "she" or no subject means, and what the other names in a clause stand for.
part of game

// The last guest that a clause was about, or else the last man or woman, when the story had just
// its first `told` steps.
fn Game.last_guest_by(self, told: Size, figure: Figure?) -> Guest? {
  mention = @mentions.last_where(((after, guest)) => {
    after <= told and (figure is none or figure == guest.figure)
  })

  since = mention.map(((after, _)) => after) else 0
  for beat in reverse @telling.beats[since..told] {
    if beat.step.actor() is some(guest) and (figure is none or figure == guest.figure) {
      return guest
    }
  }

  mention.map(((_, guest)) => guest)
}

fn Game.last_guest(self, figure: Figure?) -> Guest? { @last_guest_by(@telling.beats.size, figure) }

fn who_does() -> Halt { :butler("Who does, if I may ask?") }

// Puts the guest that's meant just now in place of "he", "she" or no subject, if anyone is.
fn Game.spelled_out(self, subject: Name?) -> Name? {
  match subject {
    none => :role(:guest(try @last_guest(none)))
    some(:pronoun(figure)) => :role(:guest(try @last_guest(figure)))
    some(name) => name
  }
}

fn Game.mention(edit self, guest: Guest) {
  if @last_guest(none) != guest { @mentions.push((@telling.beats.size, guest)) }
}

fn Game.role_named(self, name: Name) -> Role {
  match name {
    :pronoun(figure) => :guest(@last_guest(figure) else fail who_does())
    :role(role) => role
    :item(item) => @casting.role_of(item)
      else fail Halt.butler("The {@casting.title(item)} doesn't stand for anything yet.")
  }
}

fn Game.miscast(self, name: Name, wanted: Str) -> Halt {
  role = role_name(@role_named(name))
  :butler(match name {
    :item(item) => "The {@casting.title(item)} is {role} at present, which is hardly {wanted}."
    :role(_) | :pronoun(_) => "{capitalized(role)} is hardly {wanted}."
  })
}

fn Game.guest_named(self, name: Name) -> Guest {
  :guest(guest) = @role_named(name) else fail @miscast(name, "a guest")
  guest
}

fn Game.room_named(self, name: Name) -> Room {
  :room(room) = @role_named(name) else fail @miscast(name, "a room")
  room
}

fn Game.thing_named(self, name: Name) -> Thing {
  :thing(thing) = @role_named(name) else fail @miscast(name, "a thing to carry about")
  thing
}
