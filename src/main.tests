// These tests run the real main on a simulated machine.
import server/scenarios { becomes_true, run_command, start_command }

fn with_game(scene: fn()) { scenarios.run(main, autostart: false, scene) }

// What the game prints after its opening page, in reply to this input.
fn replies(input: [u8]) -> Text {
  run = run_command("--seed 7", input: input)
  expect run.exit_code == 0 and run.stderr == ""
  run.stdout.cut_text(game.hint).1 else panic("the hint comes first")
}

test "a morning's work" with scenarios {
  with_game(() => {
    expect replies("buy 2 turnips\n\nwater 3\nheat embers\nquit\nopen\n") == """
      In goes 2.0 kg of turnips, for 2d. You have 38d, and room for 10.9 L.
      At this heat, it'll be ready by 10 am.
      The pot holds 32.0 L of brothy stew, with room for 7.9 L more.
      The fire is down to embers (free).
      You bank the fire. The pot goes on murmuring to itself.

      """
  })
}

test "mistakes are explained, and the game goes on" with scenarios {
  with_game(() => {
    expect replies(concat([[0xff], "\nbuy 20 turnips\nbuy 12 pepper\nbuy stock\nundo"])) == """
      That's nothing an innkeeper does. `help` lists what you can do.
      It won't fit. There's room for 12.9 L more.
      That comes to 132d, and you have 40d.
      There's no more of that to be had, at any price.
      Gran's one rule: what goes in the pot comes out by the ladle, or not at all.

      """
  })
}

test "each line is answered before the next is typed" with scenarios {
  with_game(() => {
    player = start_command("")
    expect becomes_true(1s, () => player.stdout().ends_with(game.hint))
    player.type_text("open\n")
    expect becomes_true(1s, () => player.stdout().contains("Tuesday morning, day 2"))
    player.close_input()
    expect player.wait_for_exit(1s) == 0
  })
}

test "a bad option exits with 2" with scenarios {
  with_game(() => { expect run_command("--seed soup").exit_code == 2 })
}
