// pot [FILE] [--seed N]
//
// Reads the player's commands a line at a time.
import cli
import io
import system
import ./command { Command }
import ./game
import ./hearth
import ./inn { Inn }
import ./morning
import ./pot { Pot }
import ./save { Slot }

// Keep a roadside inn with one everlasting stew.
data Options {
  file: cli.File?,  // keep the game in this file, and carry on from it if it's there
  seed: u64?,       // for a new game: the same number gives the same prices and travelers
}

Options is cli.Cli { file as "FILE", seed as "--seed N" }

// Only the player's commands change the inn, so what's proved of them holds for a whole game.
claim never uses Inn.buy except [game.respond]
claim never uses Inn.add_water except [game.respond]
claim never uses Inn.set_heat except [game.respond]
claim never uses Inn.invite except [game.respond]
claim never uses Inn.cancel except [game.respond]
claim never uses Inn.open except [game.respond]
claim never uses Inn.shut except [game.respond]

// No command gets round the saving.
claim never uses game.respond except [carry_out]

// The program makes up no commands of its own.
claim before game.respond(_, order) { last command.parse returned parsed and parsed == order }

// Every hour of cooking is one that may burn the stew, and nothing else burns it.
claim never uses Pot.cook_for_an_hour except [hearth.pass_an_hour]
claim never uses Pot.scorch except [hearth.pass_an_hour]

fn show(text: Str) {
  for line in text.lines() { Console.print(line) }
}

fn keep(edit slot: Slot?, inn: Inn) {
  if edit slot is some(opened) { opened.keep(inn) }
}

// A move is saved before its reply is returned, so that stopping the program can't take it back.
fn carry_out(order: Command, edit inn: Inn, edit slot: Slot?) -> Text {
  claim if succeeds and old slot is not none and inn != old inn {
    last Slot.keep(_, kept) returned _ and identical(kept, inn)
  }

  before = copy inn
  reply = game.respond(edit inn, order)
  if inn != before { keep(edit slot, inn) }
  reply
}

fn play(options: Options) {
  var slot = options.file.map(file => Slot.open(file.path()))
  saved = if slot is some(opened) { opened.game() } else { none }
  greeting = if saved is none { game.welcome } else { game.welcome_back }
  var inn = saved else Inn.new(options.seed else Random.bytes(8).load_le64(0))
  keep(edit slot, inn)
  show("{greeting}{morning.page(inn)}\n{if slot is none { game.unsaved } else { "" }}{game.hint}")

  while io.read_stdin_line(system.no_limit) is some(line) {
    parsed = command.parse(line.utf8_lossy()) catch mistake {
      show(mistake.message)
      continue
    }

    order = parsed else continue
    show(carry_out(order, edit inn, edit slot))
    if order is :quit { return }
  }
}

fn main() -> u8 {
  options = cli.read<Options>("pot") catch e { return cli.report(e) }
  play(options) catch e {
    return match e {
      save.Problem(problem) => io.report(1, "pot: {problem.message}")
      io.Error(reason) => io.report(1, "pot: {reason}")
    }
  }

  0
}
