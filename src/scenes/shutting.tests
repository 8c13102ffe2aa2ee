// Days that pass with the doors shut.
import server/scenarios { read_file, write_file }
import ../inn { inn_with }
import ../main { carry_on, saved_text, until_morning, with_game, write_save }

test "bones get on with it behind shut doors, and are tender for the next day's guests"
    with scenarios {
  with_game(() => {
    expect until_morning("buy 3 bones\nshut\n") == """
      In goes 3.0 kg of bones, for 33d. You have 7d, and room for 9.9 L.
      At this heat, it'll be raw all day.

      == Monday, with the doors shut ===============================================
      The road goes by. You spend 5d on wood, and have 2d.

      Still in the pot at closing time:
                             raw     tender  dissolved   oldest from
        Gran's stock           -          -     4.0 kg   Gran's day
        bones             3.0 kg          -          -   day 1
        onions                 -          -     1.2 kg   Gran's day
        carrots                -     1.1 kg          -   Gran's day
        mutton                 -      900 g          -   Gran's day
        barley                 -      700 g          -   Gran's day
        salt                   -          -      120 g   Gran's day
        in 16.6 L of water

      == Tuesday morning, day 2 ====================================================
      The pot holds 27.4 L of brothy stew, with room for 12.5 L more. The fire is at
      a simmer (5d a day).

      """
    expect carry_on("pot\nshut\nembers\ntaste\n") == """
                             raw     tender  dissolved   oldest from
        Gran's stock           -          -     4.0 kg   Gran's day
        bones                  -     3.0 kg          -   day 1
        onions                 -          -     1.2 kg   Gran's day
        carrots                -     1.1 kg          -   Gran's day
        mutton                 -      900 g          -   Gran's day
        barley                 -      700 g          -   Gran's day
        salt                   -          -      120 g   Gran's day
        in 16.4 L of water
      You can't pay 5d for today's wood. Lower the heat: embers are free.
      The fire is down to embers (free).
      You taste it, and think ahead to the first guest and the last.
                         now          noon          8 pm      tomorrow
        savory            51 **         52 **         52 **         53 **
        sweet             12            12            11            11
        earthy             2             2             3             3
        sour               0             0             0             0
        herby              2             2             2             2
        fiery              0             0             0             0
        salty             15 *          15 *          15 *          15 *
        bitter             0             0             0             0
        body       brothy 21     brothy 22     hearty 29     hearty 30
        raw                0%            0%            0%            0%
        tender            20%           20%           14%           14%
        (* noticeable, ** strong, *** overpowering)

      """
    expect until_morning("open\n") == """

      == Tuesday's guests ==========================================================
      noon: Hob the carter, with his two sons
          "I'd walk a mile for the meatiness of yesterday's bones. I wanted a meal,
          not a drink. Fills a hole."
          CONTENT: pays 9d for 3 bowls.

      1 pm: Lady Odile, with her household
          "Tender mutton! How did you know? I do wish it were more herby. Adequate,
          for an inn."
          CONTENT: pays 12d for 4 bowls.

      7 pm: Gudrun the drover, with three hands
          "There's goodness in it from yesterday's bones. I kept hoping for more
          earthiness. Honest enough."
          CONTENT: pays 12d for 4 bowls.

      8 pm: Quill the tax clerk, with his bodyguard
          "It's rich with yesterday's bones. I do wish it were more sour. It appears
          to be in order."
          CONTENT: pays 6d for 2 bowls.

      Takings: 39d for 13 bowls, less 0d for wood. Purse: 41d. Renown: 30 (was 20).

      Still in the pot at closing time:
                             raw     tender  dissolved   oldest from
        Gran's stock           -          -     3.2 kg   Gran's day
        bones                  -     2.4 kg          -   day 1
        onions                 -          -      970 g   Gran's day
        carrots                -          -      889 g   Gran's day
        mutton                 -      727 g          -   Gran's day
        barley                 -          -      566 g   Gran's day
        salt                   -          -       97 g   Gran's day
        in 12.9 L of water

      == Wednesday morning, day 3 ==================================================
      The pot holds 21.6 L of hearty stew, with room for 18.3 L more. The fire is
      down to embers (free).

      """
  })
}

test "the doors can be shut for days running, by that one word in any case" with scenarios {
  with_game(() => {
    expect until_morning("shut up\nshut 2\nembers\nSHUT\n") == """
      That's nothing an innkeeper does. `help` lists what you can do.
      That's nothing an innkeeper does. `help` lists what you can do.
      The fire is down to embers (free).

      == Monday, with the doors shut ===============================================
      The road goes by. You spend 0d on wood, and have 40d.

      Still in the pot at closing time:
                             raw     tender  dissolved   oldest from
        Gran's stock           -          -     4.0 kg   Gran's day
        onions                 -          -     1.2 kg   Gran's day
        carrots                -     1.1 kg          -   Gran's day
        mutton                 -      900 g          -   Gran's day
        barley                 -      700 g          -   Gran's day
        salt                   -          -      120 g   Gran's day
        in 18.6 L of water

      == Tuesday morning, day 2 ====================================================
      The pot holds 26.4 L of brothy stew, with room for 13.5 L more. The fire is
      down to embers (free).

      """
    expect until_morning("Shut\n") == """

      == Tuesday, with the doors shut ==============================================
      The road goes by. You spend 0d on wood, and have 40d.

      Still in the pot at closing time:
                             raw     tender  dissolved   oldest from
        Gran's stock           -          -     4.0 kg   Gran's day
        onions                 -          -     1.2 kg   Gran's day
        carrots                -     1.1 kg          -   Gran's day
        mutton                 -      900 g          -   Gran's day
        barley                 -      700 g          -   Gran's day
        salt                   -          -      120 g   Gran's day
        in 18.0 L of water

      == Wednesday morning, day 3 ==================================================
      The pot holds 25.8 L of brothy stew, with room for 14.1 L more. The fire is
      down to embers (free).

      """
    expect until_morning("boil\nshut\n") == """
      The fire is at a rolling boil (12d a day).

      == Wednesday, with the doors shut ============================================
      The road goes by. You spend 12d on wood, and have 28d.

      Still in the pot at closing time:
                             raw     tender  dissolved   oldest from
        Gran's stock           -          -     4.0 kg   Gran's day
        onions                 -          -     1.2 kg   Gran's day
        carrots                -          -     1.1 kg   Gran's day
        mutton                 -      900 g          -   Gran's day
        barley                 -          -      700 g   Gran's day
        salt                   -          -      120 g   Gran's day
        in 9.8 L of water

      == Thursday morning, day 4 ===================================================
      The pot holds 17.6 L of thick stew, with room for 22.3 L more. The fire is at
      a rolling boil (12d a day).

      """
  })
}

test "a stew can burn with the doors shut, and the forecast is still of an open day"
    with scenarios {
  with_game(() => {
    expect until_morning("buy 4 barley\nboil\nshut\n") == """
      In goes 2.0 kg of barley, for 24d. You have 16d, and room for 10.9 L.
      At this heat, it'll be ready by 1 pm.
      The fire is at a rolling boil (12d a day).

      == Monday, with the doors shut ===============================================
      At 10 am you smell burning. The stew has too little water for this fire, and
      has caught on the bottom.

      The road goes by. You spend 12d on wood, and have 4d.

      Still in the pot at closing time:
                             raw     tender  dissolved   oldest from
        Gran's stock           -          -     4.0 kg   Gran's day
        barley                 -     2.0 kg      700 g   Gran's day
        onions                 -          -     1.2 kg   Gran's day
        carrots                -          -     1.1 kg   Gran's day
        mutton                 -      900 g          -   Gran's day
        salt                   -          -      120 g   Gran's day
        in 11.0 L of water

      == Tuesday morning, day 2 ====================================================
      The pot holds 20.8 L of stodgy stew, with room for 19.1 L more. The fire is at
      a rolling boil (12d a day).

      """
    expect carry_on("taste\n") == """
      You taste it, and think ahead to the first guest and the last.
                         now          noon          8 pm      tomorrow
        savory            36 **         42 **         54 **         62 **
        sweet             17 *          20 *          27 *          31 **
        earthy             4             5             7             9
        sour               0             0             0             0
        herby              2             3             4             5
        fiery              0             0             0             0
        salty             20 *          23 *          32 **         37 **
        bitter             0             0             0             0
        burnt             23            40            80           100
        body       stodgy 71     stodgy 83    stodgy 118    stodgy 137
        raw                0%            0%            0%            0%
        tender            13%           16%           15%           17%
        (* noticeable, ** strong, *** overpowering)
      It will catch and burn by 6 am. Thin it, or lower the heat.
      You can't pay 12d for today's wood. Lower the heat: embers are free.

      """
  })
}

test "a shut day stops at the dregs, and can take the last penny" with scenarios {
  with_game(() => {
    write_file(
      "inn",
      `{"seed":7,"day":13,"purse":12,"renown":81,"heat":"boil",`
        + `"pot":{"stew":{"water":4000000,"batches":[`
        + `{"ingredient":"stock","day":0,"amount":900000,"cooked":2,"scorched":0},`
        + `{"ingredient":"cabbage","day":12,"amount":600000,"cooked":40,"scorched":0}]}},`
        + `"book":{"entries":[["hob",2],["pip",3]]}}`,
    )
    expect until_morning("shut\n") == """

      == Saturday, with the doors shut =============================================
      The road goes by. You spend 12d on wood, and have 0d.

      Still in the pot at closing time:
                             raw     tender  dissolved   oldest from
        Gran's stock           -          -      900 g   Gran's day
        cabbage                -          -      600 g   day 12
        in 2.5 L of water

      == Sunday morning, day 14 ====================================================
      The pot holds 4.0 L of watery stew, with room for 36.0 L more. The fire is at
      a rolling boil (12d a day).

      """
    expect carry_on("shut\nwater 10\n") == """
      You can't pay 12d for today's wood. Lower the heat: embers are free.
      The pot holds 14.0 L of watery stew, with room for 26.0 L more.

      """
  })
}

test "a feast's day can't be shut, and wood that can't be paid for is mentioned first"
    with scenarios {
  with_game(() => {
    write_save(inn_with(day: 6, purse: 41, served: [(:brask, 0)]))
    _ = carry_on("invite brask monday\nshut\nshut\n")
    saved = saved_text()
    expect carry_on("shut\n")
      == "You can't pay 5d for today's wood. Lower the heat: embers are free.\n"
    expect read_file("inn") == saved

    _ = carry_on("embers\n")
    expect carry_on("shut\n") == "You can't shut today: Sergeant Brask is coming for a feast.\n"
    expect read_file("inn") == saved.replace("simmer", "embers")
    expect carry_on("open\n").contains("5 pm: Sergeant Brask, at the head of a feast\n")
  })
}
