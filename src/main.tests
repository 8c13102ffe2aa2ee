// These tests run the real main on a simulated machine. Here are those of starting a game and of
// reading its lines. scenes/ has a file for each other subject, and they share these helpers.
import json
import random
import server/scenarios {
  CommandResult, becomes_true, read_file, run_command, start_command, write_file,
}
import ./helpers { play_line }

pub fn with_game(scene: fn()) { scenarios.run(main, autostart: false, scene) }

// What the game prints after its opening page, in reply to this input. Unless `args` says
// otherwise, it's a new game that isn't kept.
pub fn replies(input: [u8], args: Str = "--seed 7") -> Text {
  run = run_command(args, input: input)
  expect run.exit_code == 0 and run.stderr == ""
  run.stdout.cut_text(game.hint).1 else panic("the hint comes first")
}

// The same for the game that's kept in the file `inn`, which is begun if it isn't there.
pub fn carry_on(input: Str) -> Text { replies(input, args: "inn --seed 7") }

pub fn write_save(inn: Inn) { write_file("inn", json.encode(inn)) }

pub fn saved_text() -> Text { read_file("inn") else panic("the game was saved") }

pub fn saved_inn() -> Inn {
  json.decode_saved<Inn>(saved_text()) catch _ { panic("it's an inn") }
}

// Carries on with input that ends by passing one day. The next morning's road and market have to be
// those of the saved inn, and are then left off. morning.tests checks what they say.
pub fn until_morning(input: Str) -> Text {
  reply = carry_on(input)
  expect reply.ends_with(morning.page(saved_inn()))

  [told, _] = reply.split_text("\nOn the road today").list() else panic("one day passes")
  told
}

const some_lines: List<Text> = [
  "buy 2 turnips", "buy barley", "buy 3 mutton", "water 7", "heat embers", "heat simmer",
  "heat boil", "taste", "guests", "pot", "market", "almanac", "help", "open", "open", "open",
  "open", "open", "invite pip friday", "invite hob monday", "invite fen friday", "cancel pip",
  "feasts", "taste pip", "shut",
]

test "the first morning" with scenarios {
  with_game(() => {
    opening = """
      THE POT THAT NEVER EMPTIES

      Your grandmother lit this fire before you were born, and the pot over it has
      not been empty since. Now the inn is yours, and so is her ladle. Whatever you
      put in today, somebody will still be tasting next week.

      Twelve travelers use this road. See if you can win every one of them.

      == Monday morning, day 1 =====================================================
      The pot holds 27.0 L of brothy stew, with room for 12.9 L more. The fire is at
      a simmer (5d a day).

      On the road today, wanting 10 bowls:
        11 am  Wren the post-rider     fiery, says Gran's book
         1 pm  Tansy the herbwife      herby, says Gran's book
         2 pm  Pip the goose-girl      sweet, says Gran's book
         6 pm  Yusra the spice trader  fiery, says Gran's book
      Tomorrow you can count on Hob the carter, Lady Odile and Quill the tax clerk.

      At the market, by the lot (you have 40d):
        turnips    1.0 kg   1d cheap!     beans      1.0 kg   8d
        cabbage    1.0 kg   4d            bones      1.0 kg  11d
        potatoes   1.0 kg   7d            eel         500 g  13d
        carrots    1.0 kg   9d            bacon       500 g  26d
        onions     1.0 kg  10d            mutton     1.0 kg  33d
        apples     1.0 kg  12d            thyme       100 g  12d
        mushrooms   500 g  12d            pepper       50 g  15d
        barley      500 g   6d            salt         50 g   4d scarce

      This game won't be kept. To keep one, name a file when you start.
      Try `buy 2 turnips`, `water 3`, `taste`, then `open`. `help` lists the rest.

      """
    expect run_command("--seed 7") == CommandResult { exit_code: 0, stdout: opening }
  })
}

const readme: Str = embed "../README.md"

// Its first block of text is what's typed, and the others are parts of what's printed.
test "the first day in README.md runs as shown" with scenarios {
  with_game(() => {
    blocks = readme.split_text("```text\n").list()[1..].map(rest => "{rest.cut_text("```").0}")
    expect blocks.size > 1 and readme.contains("tmp/main my-inn --seed 7\n")

    printed = replies(blocks[0], args: "my-inn --seed 7")
    for shown in blocks[1..] { expect printed.contains(shown) }
  })
}

test "each line is answered before the next is typed" with scenarios {
  with_game(() => {
    player = start_command("")
    expect becomes_true(1s, () => player.stdout().ends_with(game.hint))
    player.type_text("open\n")
    expect becomes_true(1s, () => player.stdout().contains("Tuesday morning, day 2"))
    player.close_input()
    expect player.wait_for_exit(1s) == 0
  })
}

test "each line is carried out once, and what's saved is the inn that was played" (seed: u64)
    with scenarios {
  with_game(() => {
    var rng = random.new(seed), inn = Inn.new(seed), typed = "", printed = ""
    while inn.day <= 30 {
      line = some_lines[rng.below(some_lines.size)]
      typed += "{line}\n"
      printed += play_line(edit inn, line)
    }

    run = run_command("inn --seed {seed}", input: typed)
    expect run.exit_code == 0
    expect run.stdout == "{game.welcome}{morning.page(Inn.new(seed))}\n{game.hint}{printed}"
    expect saved_inn() == inn
  })
}

test "a bad option is named, and exits with 2 before any game begins" with scenarios {
  with_game(() => {
    run = run_command("--seed soup", input: "open\n")
    expect (run.exit_code, run.stdout) == (2, "")
    expect run.stderr.contains("--seed")
  })
}
