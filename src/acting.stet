// Acts out what guests are said to do: going, taking, keeping, leaving, staying and unlocking.
part of game

fn as_told(guest: Guest, fact: Str) -> Halt {
  :butler("As you've told it so far, {guest.title} {fact}.")
}

fn Game.check_room(self, guest: Guest, room: Room) {
  here = @telling.scene.room_of(guest)
  if room != here { fail as_told(guest, "is in the {here.title}") }
}

// The step that a deed comes to, or none if it changes nothing.
fn Game.step_for(self, guest: Guest, deed: Deed) -> Step? {
  claim if succeeds and result is some(step) {
    match step {
      :go(actor, _) => deed.verb == :go and actor == guest
      :pick_up(actor, _) => deed.verb == :pick_up and actor == guest
      :leave(actor, _) => deed.verb == :leave and actor == guest
      :flash | :call(_) => false
    }
  }

  if deed.place is some(place) { @check_room(guest, @room_named(place)) }
  for room in deed.hiding_places { @check_room(guest, room) }
  if deed.opens_cabinet {
    @check_room(guest, @telling.case.house.cabinet)
    if @telling.scene.key != :pocket(guest) { fail as_told(guest, "hasn't got the key") }
  }

  object = try deed.object
  match deed.verb {
    :go => {
      room = @room_named(object)
      if deed.may_stay and room == @telling.scene.room_of(guest) { none } else { :go(guest, room) }
    }
    :pick_up => :pick_up(guest, @thing_named(object))
    :leave => :leave(guest, @thing_named(object))
    :stay | :unlock => none
  }
}

// Whether the guest can get at each hiding place that the deed uses, and the cabinet that it opens.
spec fn has_access(telling: Telling, guest: Guest, deed: Deed) -> Bool {
  here = fairness.room_of(telling.scene, guest)
  can_open = here == telling.case.house.cabinet and telling.scene.key == :pocket(guest)
  (can_open or not deed.opens_cabinet) and every room in deed.hiding_places { room == here }
}

// Whether the step has the guest enter the room that they're only said to walk about, or pick up
// what they're only said to take out or keep. The judge would call either impossible.
spec fn mishears(scene: Scene, guest: Guest, deed: Deed, step: Step) -> Bool {
  match step {
    :go(_, room) => deed.may_stay and room == fairness.room_of(scene, guest)
    :pick_up(_, thing) => (deed.keeps or deed.taken_from == guest.figure)
      and (if thing == :key { scene.key } else { scene.jewel }) == :pocket(guest)
    else => false
  }
}

fn Game.attempt(edit self, edit page: Page, guest: Guest, deed: Deed) {
  claim (old @telling.beats).is_prefix_of(@telling.beats)
  claim @telling.scene.time == old @telling.scene.time and @casting == old @casting
  claim if deed.verb is :stay | :unlock { @telling == old @telling }
  claim every beat in @telling.beats[(old @telling.beats).size..] { beat.step.actor() == guest }

  claim before Game.act(_, _, step) { not mishears(old @telling.scene, guest, deed, step) }

  claim if not has_access(old @telling, guest, deed) { fails and self == old self }
  claim if has_access(old @telling, guest, deed) and deed.verb == :unlock and deed.place is none {
    succeeds
  }

  remark: Text = match @step_for(guest, deed) {
    some(:pick_up(_, thing))
      if deed.lets_keep(guest.figure) and @telling.scene.spot_of(thing) == :pocket(guest) =>
        "{capitalized(guest.title)} keeps the {thing}."
    some(step) => return @act(edit page, step)
    none if deed.verb == :unlock => "(The cabinet is opened by taking the jewel.)"
    none => "{capitalized(guest.title)} stays put."
  }

  @mention(guest)
  page.item("     ", remark)
}

spec fn means(game: Game, subject: Name?, guest: Guest) -> Bool {
  match subject {
    none => game.last_guest(none) == guest
    some(:pronoun(figure)) => game.last_guest(figure) == guest
    some(:role(role)) => role == :guest(guest)
    some(:item(item)) => game.casting.role_of(item) == :guest(guest)
  }
}

fn Game.carry_out(edit self, edit page: Page, deed: Deed) {
  claim (old @telling.beats).is_prefix_of(@telling.beats)
  claim @telling.scene.time == old @telling.scene.time
  claim if deed.verb is :stay | :unlock { @telling == old @telling }

  // Nobody acts but those whom the deed's subjects meant before it began.
  claim every beat in @telling.beats[(old @telling.beats).size..] {
    beat.step.actor() is some(guest)
      and any subject in deed.subjects() { means(old self, subject, guest) }
  }

  // This is settled before anyone acts, or the "he" of "the Vicar and he" would be the Vicar.
  names = deed.subjects().map(subject => @spelled_out(subject))
  for name in names {
    guest = @guest_named(name else fail who_does())
    @attempt(edit page, guest, deed) catch halt {
      @mention(guest)  // Nothing happened, but the player's last words were about this guest.
      fail halt
    }
  }
}
