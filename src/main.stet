import cli
import io
import ./game { Game }
import ./mystery
import ./page { Page }

// Explain a jewel theft by moving condiments around the dinner table.
data Options {
  number: Int?,  // the case to play, or else a random one
  liar: Bool,    // have the thief tell a lie, which you must call. Case 0 is for practice
}

Options is cli.Cli { number as "CASE" }

fn print(page: Page) {
  for line in page.lines { Console.print(line) }
}

fn main() -> u8 {
  options = cli.read<Options>("pepper-pot") catch e { return cli.report(e) }
  number = options.number else (1 + Random.below(99_999))

  dealt = if options.liar { mystery.generate_with_liar(number) } else { mystery.generate(number) }

  var game = Game(dealt.case), input = io.stdin()
  print(game.opening(number))
  while not game.is_over and input.read_line() is some(line) { print(game.respond(line)) }

  0
}
