// Calling a statement a lie.
part of game

fn Game.call_lie(edit self, edit page: Page, number: Str) {
  claim if not (old @telling.case).clues.has(:one_lie) { fails and self == old self }
  claim @telling.scene == old @telling.scene and @casting == old @casting
  claim if fails {
    @telling == old @telling
  } else {
    @telling.beats.last()?.step is some(:call(call))
      and number.to_int() == call.number
      and @telling.beats
        == (old @telling.beats) + [Beat { before: @telling.scene, step: :call(call) }]
  }

  if not @telling.case.has_liar() { fail Halt.butler("Nobody here lies.") }

  call = @telling.case.call_numbered(number)
    else fail Halt.butler("Only a guest's statement can be a lie.")
  @act(edit page, :call(call)) catch halt {
    @mention(call.statement.witness)
    fail halt
  }
}
