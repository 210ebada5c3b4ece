import cli
import ./casting { Casting }
import ./evidence
import ./mystery
import ./page { Page }

// Explain a jewel theft by moving condiments around the dinner table.
data Options {
  number: Int?,  // the case to play, or else a random one
}

Options is cli.Cli { number as "CASE" }

fn print(page: Page) {
  for line in page.lines { Console.print(line) }
}

fn main() -> u8 {
  options = cli.read<Options>("pepper-pot") catch e { return cli.report(e) }
  number = options.number else (1 + Random.below(99_999))

  var page = Page {}
  page.say("THE PEPPER POT DID IT: case {number}")
  evidence.write(edit page, mystery.generate(number).case, Casting())
  print(page)
  0
}
