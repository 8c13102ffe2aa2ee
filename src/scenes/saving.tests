// Keeping a game in a file, and carrying on from it.
import json
import server/scenarios {
  CommandResult, becomes_true, check_all_or_nothing, read_file, run_command, start_command,
  write_file,
}
import ../command { Command }
import ../diary { Feast }
import ../game
import ../guest_book { Delights }
import ../guests { Guest }
import ../helpers { parsed, typed_as }
import ../inn { Inn, inn_with }
import ../main { carry_on, replies, saved_inn, saved_text, with_game, write_save }
import ../save
import ../week { Weekday }

// Every guest is known and there's money to spare, and four feasts can still be canceled.
fn busy_inn() -> Inn {
  var inn = inn_with(purse: 1000, served: Guest.all.map(guest => (guest, Delights(0))))
  for at, host in [Guest.wren, Guest.hob, Guest.pip, Guest.fen] {
    _ = inn.invite(host, Weekday.all[3 + at])
  }

  inn
}

// A later move would save the whole inn, so each of these is the last of its run.
fn expect_saved(edit inn: Inn, order: Command) {
  line = typed_as(order)
  expect command.parse(line) == order
  _ = game.respond(edit inn, order)
  expect run_command("inn", input: line).exit_code == 0
  expect read_file("inn") == json.encode(inn)
}

test "a game that's stopped and carried on is the game played straight through" with scenarios {
  with_game(() => {
    moves = ["buy 3 turnips\n", "heat boil\nopen\n", "water 9\nbuy eel\n", "open\n"]
    straight = run_command("straight --seed 7", input: moves.join(""))
    var last = ""
    for move in moves { last = run_command("stopped --seed 7", input: move).stdout }

    expect read_file("straight") is not none
    expect read_file("stopped") == read_file("straight")
    expect last.starts_with(game.welcome_back)
    expect straight.stdout.ends_with(last.cut_text(game.hint).1 else panic("the hint comes first"))
  })
}

test "a saved game keeps its own seed" with scenarios {
  with_game(() => {
    _ = run_command("inn --seed 7")
    expect run_command("inn --seed 8", input: "open\n").stdout.ends_with(replies("open\n"))
  })
}

// As the program wrote it before there were feasts.
const older_save = `{"seed":7,"day":10,"purse":104,"renown":40,"heat":"simmer",`
  + `"pot":{"stew":{"water":19000000,"batches":[`
  + `{"ingredient":"stock","day":0,"amount":4000000,"cooked":2,"scorched":0},`
  + `{"ingredient":"salt","day":0,"amount":120000,"cooked":2,"scorched":0},`
  + `{"ingredient":"onions","day":0,"amount":1200000,"cooked":90,"scorched":0},`
  + `{"ingredient":"barley","day":0,"amount":700000,"cooked":120,"scorched":0},`
  + `{"ingredient":"carrots","day":0,"amount":1100000,"cooked":80,"scorched":0},`
  + `{"ingredient":"mutton","day":0,"amount":900000,"cooked":80,"scorched":0}]}},`
  + `"book":{"entries":[["hob",1],["pip",3],["fen",0],["quill",2]]}}`

test "a save from before there were feasts opens, and takes a booking" with scenarios {
  with_game(() => {
    write_file("inn", older_save)
    _ = carry_on("invite hob friday\n")
    expect saved_inn()
      == inn_with(
        day: 10,
        purse: 64,
        renown: 40,
        served: [(:hob, 1), (:pip, 3), (:fen, 0), (:quill, 2)],
        feasts: [Feast { host: :hob, day: 12, paid: 40 }],
      )
  })
}

test "every kind of move is saved, even if it's the last" with scenarios {
  with_game(() => {
    line =
      each("buy salt", "water 1", "heat boil", "invite marl monday", "cancel hob", "open", "shut")
    var inn = busy_inn()
    write_save(inn)
    expect_saved(edit inn, parsed(line))
    expect read_file("inn") != json.encode(busy_inn())
  })
}

test "after any command at all, the file holds the inn as it stands" (orders: List<Command>)
    with scenarios {
  with_game(() => {
    var inn = busy_inn()
    write_save(inn)
    for order in orders { expect_saved(edit inn, order) }
  })
}

test "a feast that's canceled is still off in the next run" with scenarios {
  with_game(() => {
    expect carry_on("open\ninvite wren thursday\ncancel wren\n")
      .ends_with("The feast is off. You get 15d back, and have 50d.\n")
    expect carry_on("feasts\n") == "No feast is booked.\nA feast costs 30d.\n"
  })
}

test "a line that's refused changes nothing" with scenarios {
  with_game(() => {
    // This leaves 10d, which won't pay for a boil.
    _ = run_command("inn --seed 7", input: "boil\nbuy 2 pepper\n")
    saved = saved_text()
    line = each(
      "add water",
      "add 0 water",
      "buy water 13",
      "add 3 waters",
      "buy 13 turnips",
      "buy 3 cabbages",
      "buy cabs",
      "buy stock",
      "buy stocks",
      "simmer down",
      "embers 2",
      "heat simmers",
      "open",
      "shut",
      "shut up",
      "invite hob",
      "invite hob friday",
      "cancel",
      "cancel hob",
      "undo",
    )
    expect run_command("inn", input: "{line}\n").exit_code == 0
    expect read_file("inn") == saved
  })
}

test "a file that isn't a playable inn is refused, and left alone" with scenarios {
  with_game(() => {
    _ = run_command("inn --seed 7")
    good = saved_text()
    bad = each(
      "",
      "my shopping list",
      "{good[..good.size / 2]}",
      good.replace(`"water":19000000`, `"water":39000000`),
      good.replace(`"purse":40`, `"purse":-1`),
      good.replace(`"purse":40`, `"purse":72057594037927936`),
      good.replace(`"scorched":0`, `"scorched":72057594037927936`),
      good.replace(`"day":0`, `"day":2`),
      good.replace(`"day":1`, `"day":0`),
      good
        .replace(`"water":19000000`, `"water":0`)
        .replace(`"amount":4000000`, `"amount":0`)
        .replace(`"amount":900000`, `"amount":0`),
    )
    write_file("inn", bad)
    expect run_command("inn", input: "open\n")
      == CommandResult { exit_code: 1, stderr: "pot: {save.Problem.damaged.message}\n" }
    expect read_file("inn") == bad
  })
}

test "a saved game that has lost its purse is refused, and not given a new one" with scenarios {
  with_game(() => {
    // The second purse is the very one that a new game has.
    (moves, purse) = each(("buy 3 turnips\n", `"purse":37,`), ("", `"purse":40,`))
    _ = carry_on(moves)
    bad = saved_text().replace(purse, "")
    write_file("inn", bad)
    expect run_command("inn", input: each("", "open\n"))
      == CommandResult { exit_code: 1, stderr: "pot: {save.Problem.damaged.message}\n" }
    expect read_file("inn") == bad
  })
}

test "a move that can't be saved isn't shown" with scenarios {
  with_game(() => {
    player = start_command("inn --seed 7")
    expect becomes_true(1s, () => player.stdout().ends_with(game.hint))
    write_file("inn", "my shopping list")
    player.type_text("open\n")
    expect player.wait_for_exit(5s) == 1
    expect player.stdout().ends_with(game.hint)
    expect read_file("inn") == "my shopping list"
  })
}

test "of two players at one inn, the second to move is told, and overwrites nothing"
    with scenarios {
  with_game(() => {
    _ = run_command("inn --seed 7")
    players = [start_command("inn"), start_command("inn")]
    expect becomes_true(1s, () => players.all(player => player.stdout().ends_with(game.hint)))
    for at, player in players {
      player.type_text("water {at + 1}\n")
      player.close_input()
    }

    codes = players.map(player => player.wait_for_exit(5s) else panic("it ends with its input"))
    expect codes.sorted() == [0, 1]
    winner = if codes[0] == 0 { 0 } else { 1 }
    expect players[1 - winner].stderr() == "pot: {save.Problem.changed.message}\n"
    expect run_command("inn", input: "pot\n").stdout.ends_with("in {20 + winner}.0 L of water\n")
  })
}

test "whatever fails, the saved inn is from before the day or after it" with scenarios {
  with_game(() => {
    _ = run_command("inn --seed 7")

    // This compares the file itself. A command in `reads` would get the input too, and play a day.
    check_all_or_nothing("inn", input: each("open\n", "shut\n"))
  })
}
