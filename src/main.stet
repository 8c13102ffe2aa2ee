// pot [--seed N]
//
// Reads the player's commands a line at a time. This is the only module that uses ports.
import cli
import io
import ./command
import ./game
import ./inn { Inn }
import ./morning

// Keep a roadside inn with one everlasting stew.
data Options {
  seed: u64?,  // the same number gives the same prices and travelers
}

Options is cli.Cli { seed as "--seed N" }

fn show(text: Str) {
  for line in text.lines() { Console.print(line) }
}

fn play(options: Options) {
  var inn = Inn.new(options.seed else Random.bytes(8).load_le64(0))
  show("{game.welcome}{morning.page(inn)}\n{game.hint}")

  var input = io.stdin()
  while input.read_line() is some(line) {
    parsed = command.parse(line.utf8_lossy()) catch mistake {
      show(mistake.message)
      continue
    }

    order = parsed else continue
    show(game.respond(edit inn, order))
    if order is :quit { return }
  }
}

fn main() -> u8 {
  options = cli.read<Options>("pot") catch e { return cli.report(e) }
  play(options) catch e { return io.report(1, "pot: {e}") }
  0
}
