import random { Rng }
import ./evening { pick }
import ./mystery
import ./samples { dealt }

const no_such_thing = butler_says("I couldn't lay my hands on that. Another name, perhaps?")
const no_room = butler_says("There's no more room on the table.")

test "the butler fetches a thing with any article or none, and only once" {
  var game = laid_table()
  line = each("fetch egg cup", "Fetch an Egg Cup.", "  FETCH  THE  EGG\tCUP !", "fetch a egg cup")
  expect game.hear(line) == "The butler fetches the egg cup."
  expect game.hear("fetch the egg cup") == no_such_thing
  expect game.hear("cast").ends_with("napkin ring - egg cup -")
}

const unusable_names =
  "|an|the the|the a fork|silver goblet|candlesticked|big egg cup|2 forks|fork2"
    + "|café|egg-cup|bob's mug|#0|fork, flash|fork. knife|step ladder|egg the cup|salt|the key"

test "a name that won't do changes nothing, and isn't trimmed until it will" {
  var game = nearly_done()
  expect game.hear("fetch {each(unusable_names.split('|').list())}") == no_such_thing
  expect game == nearly_done()
}

test "after six things there's no room, whatever the name" {
  var game = laid_table()
  for title in samples.full_table().fetched {
    expect game.hear("fetch {title}") == "The butler fetches the {title}."
  }

  before = copy game
  expect game.hear("fetch {each("fork", "", "jelly", "salt", "2 silver goblets")}") == no_room
  expect game == before
}

test "fetching needs a line of its own" {
  var game = nearly_done()
  game.expect_unfollowed("The Vicar waits. Fetch the fork.", "fetch the fork")
  game.expect_unfollowed("retell 5 fetch the fork", "fetch the fork")
}

test "help has a line for fetching" {
  var game = laid_table()
  lines = game.respond("help").lines
  expect lines.count(line => line.contains("fetch")) == 1 and lines.all(line => line.size <= 79)
}

// Few enough that names made of them often overlap with one another, and with the fourteen.
const words_for_names = "glass wine fork jelly stand red pot bowl dish butter spoon boat"

// Asks for random names until the table is full. Many have a word that the speech needs.
fn Game.fetch_at_random(edit self, edit rng: Rng) {
  (likely, known) = (vocabulary.words_of(words_for_names), vocabulary.words_of(known_words))
  while not @casting.is_full() {
    name = List.filled_by(rng.between(1, 2), _ => {
      if rng.chance(0.5) { pick(edit rng, likely) } else { pick(edit rng, known) }
    })

    _ = @respond("fetch {name.join(" ")}")
  }
}

test "whatever the butler fetches can play any part, in any words, up to the confession" {
  number = each(1..=10)
  mystery.Mystery { case, truth } = dealt(number, has_liar: each(false, true))
  var rng = random.new(number)
  for part in casting.all_roles() {
    var game = Game(case), reply = ""
    game.fetch_at_random(edit rng)

    var others = game.casting.items().filter(item => item != :fetched(0))
    rng.shuffle(edit others)
    for at, role in casting.all_roles() {
      item: Item = if role == part { :fetched(0) } else { others[at] }
      _ = game.respond("{game.casting.title(item)} is {role_name(role)}")
      expect game.casting.role_of(item) == role
    }

    for at, step in truth.steps() {
      line = game.in_any_words(edit rng, step)
      reply = game.hear(line)
      expect (line, game.telling.steps()[..]) == (line, truth.steps()[..=at])
    }

    thief = truth.culprit() else panic("no thief")
    prop = game.casting.item_for(:guest(thief)) else panic("every role is cast")
    expect reply.ends_with("THE {game.casting.title(prop).upper_ascii()} DID IT.")
  }
}

test "in any jumble of words, a fetched item does just what one of the fourteen would" {
  (role, slot) = (each(Role.guest(:colonel), :room(:hall), :thing(:key)), each(0..6))
  var rng = random.new(slot), usual = nearly_done(), fetched = nearly_done()
  for name in samples.full_table().fetched { _ = fetched.respond("fetch {name}") }

  title = "{fetched.casting.title(:fetched(slot))}"
  _ = usual.respond("the napkin ring is {role_name(role)}")
  _ = fetched.respond("the {title} is {role_name(role)}")

  // A command counts words, so "back napkin" and "back napkin ring" get different replies.
  usual_name = if title.has(' ') { "napkin ring" } else { "napkin" }
  words = vocabulary.words_of(known_words)
  for _ in 0..300 {
    var jumble = List.filled_by(rng.between(1, 4), _ => pick(edit rng, words))
    jumble.insert(rng.between(0, jumble.size), usual_name)
    line = jumble.join(" ")

    var game = copy fetched, expected = copy usual
    expect (line, game.hear(line.replace(usual_name, title)))
      == (line, expected.hear(line).replace("napkin ring", title).replace("napkin", title))
    expect game.telling == expected.telling
  }
}

test "fetching in the middle of a speech changes no reply, and backing up doesn't undo it" {
  lines = speech_for_the_colonel[..]
    + ["The Vicar waits", "he waits", "back 2", "story", "table"]
    + ["retell 1 salt to study, salt to kitchen", "strike 5", "back to 1", "go on", "hint"]
  moment = each(0..lines.size)
  var game = laid_table(), expected = laid_table()
  for at, line in lines {
    if at == moment {
      for title in samples.full_table().fetched { _ = game.respond("fetch {title}") }
    }

    expect game.hear(line) == expected.hear(line)
  }

  expect game.casting.fetched == samples.full_table().fetched
}
