// Acts out what guests are said to do: going, taking, keeping, leaving, staying and unlocking.
part of game

fn as_told(guest: Guest, fact: Str) -> Halt {
  :butler("As you've told it so far, {guest.title} {fact}.")
}

fn Game.check_room(self, guest: Guest, room: Room) {
  here = @telling.scene.room_of(guest)
  if room != here { fail as_told(guest, "is in the {here.title}") }
}

// Stops a deed whose guest isn't where it has them, or hasn't the key that it needs.
fn Game.check_access(self, guest: Guest, deed: Deed) {
  if deed.place is some(place) { @check_room(guest, @room_named(place)) }
  for room in deed.hiding_places { @check_room(guest, room) }
  if deed.action == :open_cabinet {
    @check_room(guest, @telling.case.house.cabinet)
    if @telling.scene.key != :pocket(guest) { fail as_told(guest, "hasn't got the key") }
  }
}

// A deed that would change nothing is never put to the judge. It's only remarked on.
type Outcome = step(Step) | remark(Text)

fn stays_put(guest: Guest) -> Outcome { :remark("{capitalized(guest.title)} stays put.") }

fn Game.outcome_of(self, guest: Guest, action: Action) -> Outcome {
  claim if succeeds and result is :step(step) {
    match step {
      :go(actor, _) => action is :go(_) | :walk_about(_) and actor == guest
      :pick_up(actor, _) => action is :pick_up(_) | :keep(_, _) and actor == guest
      :leave(actor, _) => action is :leave(_) and actor == guest
      :flash | :call(_) => false
    }
  }

  match action {
    :walk_about(room) if @room_named(room) == @telling.scene.room_of(guest) => stays_put(guest)
    :go(room) | :walk_about(room) => :step(:go(guest, @room_named(room)))
    :keep(thing, pocket)
      if pocket.is_own(guest.figure)
        and @telling.scene.spot_of(@thing_named(thing)) == :pocket(guest) =>
          :remark("{capitalized(guest.title)} keeps the {@thing_named(thing)}.")
    :pick_up(thing) | :keep(thing, _) => :step(:pick_up(guest, @thing_named(thing)))
    :leave(thing) => :step(:leave(guest, @thing_named(thing)))
    :stay => stays_put(guest)
    :open_cabinet | :open_other => :remark("(The cabinet is opened by taking the jewel.)")
  }
}

// Whether the guest can get at each hiding place that the deed uses, and the cabinet that it opens.
spec fn has_access(telling: Telling, guest: Guest, deed: Deed) -> Bool {
  here = fairness.room_of(telling.scene, guest)
  can_open = here == telling.case.house.cabinet and telling.scene.key == :pocket(guest)
  (can_open or deed.action != :open_cabinet) and every room in deed.hiding_places { room == here }
}

// Whether the step has the guest enter the room that they're only said to walk about, or pick up
// what they're only said to take out or keep. The judge would call either impossible.
spec fn mishears(scene: Scene, guest: Guest, deed: Deed, step: Step) -> Bool {
  match step {
    :go(_, room) => deed.action is :walk_about(_) and room == fairness.room_of(scene, guest)
    :pick_up(_, thing) => deed.action is :keep(_, pocket)
      and (if pocket is :out_of(owner) { owner == guest.figure } else { true })
      and (if thing == :key { scene.key } else { scene.jewel }) == :pocket(guest)
    else => false
  }
}

fn Game.attempt(edit self, edit page: Page, guest: Guest, deed: Deed) {
  claim (old @telling.beats).is_prefix_of(@telling.beats)
  claim @telling.scene.time == old @telling.scene.time and @casting == old @casting
  claim if deed.action is :stay | :open_cabinet | :open_other { @telling == old @telling }
  claim every beat in @telling.beats[(old @telling.beats).size..] { beat.step.actor() == guest }

  claim before Game.act(_, _, step) { not mishears(old @telling.scene, guest, deed, step) }

  claim if not has_access(old @telling, guest, deed) { fails and self == old self }
  claim if has_access(old @telling, guest, deed)
      and deed.action is :open_cabinet | :open_other
      and deed.place is none {
    succeeds
  }

  @check_access(guest, deed)
  match @outcome_of(guest, deed.action) {
    :step(step) => @act(edit page, step)
    :remark(remark) => {
      @mention(guest)
      page.item("     ", remark)
    }
  }
}

spec fn means(game: Game, subject: Name?, guest: Guest) -> Bool {
  match subject {
    none => game.last_guest(none) == guest
    some(:pronoun(figure)) => game.last_guest(figure) == guest
    some(:role(role)) => role == :guest(guest)
    some(:item(item)) => game.casting.role_of(item) == :guest(guest)
  }
}

fn Game.carry_out(edit self, edit page: Page, deed: Deed) {
  claim (old @telling.beats).is_prefix_of(@telling.beats)
  claim @telling.scene.time == old @telling.scene.time
  claim if deed.action is :stay | :open_cabinet | :open_other { @telling == old @telling }

  // Nobody acts but those whom the deed's subjects meant before it began.
  claim every beat in @telling.beats[(old @telling.beats).size..] {
    beat.step.actor() is some(guest)
      and any subject in deed.subjects() { means(old self, subject, guest) }
  }

  // This is settled before anyone acts, or the "he" of "the Vicar and he" would be the Vicar.
  names = deed.subjects().map(subject => @spelled_out(subject))
  for name in names {
    guest = @guest_named(name else fail who_does())
    @attempt(edit page, guest, deed) catch halt {
      @mention(guest)  // Nothing happened, but the player's last words were about this guest.
      fail halt
    }
  }
}
