// What `taste` foretells, and what it warns of.
import server/scenarios
import ../diary { Feast }
import ../inn { inn_with }
import ../main { carry_on, replies, saved_inn, until_morning, with_game, write_save }

// The pot is so low that an open day ladles it down to the dregs, where it stops thickening.
const run_low = "open\nopen\nopen\nwater 1\n"

test "the forecast for beans at a boil" with scenarios {
  with_game(() => {
    expect replies("heat boil\nbuy 2 beans\ntaste\n") == """
      The fire is at a rolling boil (12d a day).
      In goes 2.0 kg of beans, for 16d. You have 24d, and room for 10.9 L.
      At this heat, it'll be ready by 2 pm.
      You taste it, and think ahead to the first guest and the last.
                         now         11 am          6 pm      tomorrow
        savory            26 *          28 *          40 **         45 **
        sweet             12            13            15 *          15 *
        earthy             2             2             8            12
        sour               0             0             0             0
        herby              2             2             2             2
        fiery              0             0             0             0
        salty             14            15 *          18 *          20 *
        bitter             6             7             0             0
        burnt              0             0             0             5
        body       brothy 17     brothy 19     hearty 35      thick 50
        raw                6%            7%            0%            0%
        tender             9%           10%           20%           14%
        (* noticeable, ** strong, *** overpowering)
      It will catch and burn by 7 pm. Thin it, or lower the heat.
      Too much will still be raw at 1 pm.

      """
  })
}

test "the stew can be tasted for anyone on today's road" with scenarios {
  with_game(() => {
    expect replies("buy 2 turnips\ntaste tansy\ntaste hob\ntaste gran\n") == """
      In goes 2.0 kg of turnips, for 2d. You have 38d, and room for 10.9 L.
      At this heat, it'll be ready by 10 am.
      You taste it, and think ahead to Tansy the herbwife.
                         now          1 pm      tomorrow
        savory            26 *          27 *          29 *
        sweet             12            14            15 *
        earthy             6            12            13
        sour               0             0             0
        herby              2             2             2
        fiery              0             0             0
        salty             14            15 *          16 *
        bitter             4             0             0
        body       brothy 17     brothy 21     brothy 22
        raw                6%            0%            0%
        tender             9%           16%           17%
        (* noticeable, ** strong, *** overpowering)
      Hob the carter isn't on the road today.
      That's nothing an innkeeper does. `help` lists what you can do.

      """
  })
}

test "tasting for a guest who has been served shows their favorite" with scenarios {
  with_game(() => {
    write_save(inn_with(served: [(:yusra, 0)]))
    expect carry_on("buy 1 onions\nbuy 1 pepper\nwater 8\ntaste yusra\nbuy 1 onions\ntaste yusra\n")
      == """
        In goes 1.0 kg of onions, for 10d. You have 30d, and room for 11.9 L.
        At this heat, it'll be ready by 9 am.
        In goes 50 g of pepper, for 15d. You have 15d, and room for 11.9 L.
        At this heat, it'll be ready by 7 am.
        The pot holds 36.0 L of brothy stew, with room for 3.9 L more.
        You taste it, and think ahead to Yusra the spice trader.
                           now          6 pm      tomorrow
          savory            21 *          24 *          24 *
          sweet              9            12            12
          earthy             1             1             1
          sour               0             0             0
          herby              1             1             1
          fiery              9            12            13
          salty             11            12            12
          bitter             0             0             0
          body       brothy 14     brothy 15     brothy 15
          raw                2%            0%            0%
          tender             7%           10%           11%
          onions             0%            2%            3%
          (* noticeable, ** strong, *** overpowering)
          (tender onions must make up 3% to count as a favorite)
        In goes 1.0 kg of onions, for 10d. You have 5d, and room for 2.9 L.
        At this heat, it'll be ready by 9 am.
        You taste it, and think ahead to Yusra the spice trader.
                           now          6 pm      tomorrow
          savory            20 *          25 *          26 *
          sweet              9            13            13
          earthy             1             1             1
          sour               0             0             0
          herby              1             1             1
          fiery             14            13            13
          salty             11            11            12
          bitter             0             0             0
          body       brothy 13     brothy 15     brothy 16
          raw                5%            0%            0%
          tender             7%           13%           13%
          onions             0%            5%            5%
          (* noticeable, ** strong, *** overpowering)
          (tender onions must make up 3% to count as a favorite)

        """
    expect carry_on(each("taste wren\n", "taste\n"))
      .ends_with("13%\n  (* noticeable, ** strong, *** overpowering)\n")
  })
}

test "the forecast warns of a burn that only shutting would bring" with scenarios {
  with_game(() => {
    _ = carry_on(run_low)
    expect carry_on("taste\n") == """
      You taste it, and think ahead to the first guest and the last.
                         now          1 pm      tomorrow
        savory            39 **         47 **         51 **
        sweet             17 *          21 *          23 *
        earthy             5             7             7
        sour               0             0             0
        herby              3             4             4
        fiery              0             0             0
        salty             23 *          28 *          30 **
        bitter             0             0             0
        body        thick 43      thick 52      thick 57
        raw                0%            0%            0%
        tender             0%            0%            0%
        (* noticeable, ** strong, *** overpowering)
      There won't be enough to go round.
      If you shut, it will catch and burn by 5 pm.

      """
    expect carry_on("shut\n").contains("\nAt 5 pm you smell burning.")
  })
}

test "it warns of a shut day that would burn only in its last hour" with scenarios {
  with_game(() => {
    _ = carry_on("open\nopen\nopen\nbuy 1 potatoes\nwater 2\n")
    expect carry_on("taste\n").ends_with("""
        (* noticeable, ** strong, *** overpowering)
      There won't be enough to go round.
      If you shut, it will catch and burn by 9 pm.

      """)
    expect until_morning("shut\n").starts_with("""

      == Thursday, with the doors shut =============================================
      At 9 pm you smell burning. The stew has too little water for this fire, and
      has caught on the bottom.

      The road goes by. You spend 5d on wood, and have 118d.

      """)
  })
}

test "shutting isn't warned of if opening burns too, or if neither does" with scenarios {
  with_game(() => {
    _ = carry_on(run_low)
    expect carry_on("boil\ntaste\n").ends_with("""
        (* noticeable, ** strong, *** overpowering)
      It will catch and burn by 6 am. Thin it, or lower the heat.
      There won't be enough to go round.

      """)
    expect carry_on("simmer\nwater 1\ntaste\n")
      .ends_with("overpowering)\nThere won't be enough to go round.\n")
    expect not carry_on("shut\n").contains("burning")
  })
}

test "the warning about shutting comes before the one about wood" with scenarios {
  with_game(() => {
    _ = carry_on(run_low)
    write_save(inn_with(saved_inn(), purse: 4))
    expect carry_on(each("taste\n", "taste tansy\n")).ends_with("""
      There won't be enough to go round.
      If you shut, it will catch and burn by 5 pm.
      You can't pay 5d for today's wood. Lower the heat: embers are free.

      """)
    expect carry_on("embers\ntaste\n")
      .ends_with("overpowering)\nThere won't be enough to go round.\n")
  })
}

test "shutting isn't warned of on the day of a feast" with scenarios {
  with_game(() => {
    _ = carry_on(run_low)
    write_save(inn_with(saved_inn(), feasts: [Feast { host: :gudrun, day: 4, paid: 30 }]))
    expect carry_on("taste\nshut\n").ends_with("""
        (* noticeable, ** strong, *** overpowering)
      There won't be enough to go round.
      You can't shut today: Gudrun the drover is coming for a feast.

      """)
  })
}
