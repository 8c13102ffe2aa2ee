// The ways to word a command, and what the game says in answer.
import server/scenarios
import ../inn { Inn }
import ../main { replies, with_game }
import ../morning

test "a morning's work" with scenarios {
  with_game(() => {
    expect replies("buy 2 turnips\n\nwater 3\nheat embers\nquit\nopen\n") == """
      In goes 2.0 kg of turnips, for 2d. You have 38d, and room for 10.9 L.
      At this heat, it'll be ready by 10 am.
      The pot holds 32.0 L of brothy stew, with room for 7.9 L more.
      The fire is down to embers (free).
      You bank the fire. The pot goes on murmuring to itself.

      """
  })
}

test "mistakes are explained, and the game goes on" with scenarios {
  with_game(() => {
    expect replies(concat([[0xff], "\nbuy 20 turnips\nbuy 12 pepper\nbuy stock\nundo"])) == """
      That's nothing an innkeeper does. `help` lists what you can do.
      It won't fit. There's room for 12.9 L more.
      That comes to 180d, and you have 40d.
      There's no more of that to be had, at any price.
      Gran's one rule: what goes in the pot comes out by the ladle, or not at all.

      """
  })
}

test "blank lines are passed over, nothing can be picked out, and `exit` ends the game"
    with scenarios {
  with_game(() => {
    expect replies("\n   \nWater 1\r\nundo\npick out the turnips\nbuy stock\nexit\nopen\n") == """
      The pot holds 28.0 L of brothy stew, with room for 11.9 L more.
      Gran's one rule: what goes in the pot comes out by the ladle, or not at all.
      Gran's one rule: what goes in the pot comes out by the ladle, or not at all.
      There's no more of that to be had, at any price.
      You bank the fire. The pot goes on murmuring to itself.

      """
  })
}

test "a ware can be ordered in the plural" with scenarios {
  with_game(() => {
    expect replies("buy 2 cabbages\nbuy EELS\nbuy cabbagey\nbuy 2 kg barley\n") == """
      In goes 2.0 kg of cabbage, for 8d. You have 32d, and room for 10.9 L.
      At this heat, it'll be ready by 8 am.
      In goes 500 g of eel, for 13d. You have 19d, and room for 10.4 L.
      At this heat, it'll be ready by 8 am.
      Nobody here has heard of that. `market` lists what's for sale.
      Say how many lots of what, as in `buy 2 turnips`.

      """
  })
}

test "water can be added or bought, and is still free" with scenarios {
  with_game(() => {
    typed = "add water\nadd 3 water\nadd water 2\nbuy 1 water\nadd 0 water\nadd 7 water\nmarket\n"
    answers = """
      Say how many whole liters, as in `water 5`.
      The pot holds 30.0 L of brothy stew, with room for 9.9 L more.
      The pot holds 32.0 L of brothy stew, with room for 7.9 L more.
      The pot holds 33.0 L of brothy stew, with room for 6.9 L more.
      Say how many whole liters, as in `water 5`.
      It won't fit. There's room for 6.9 L more.

      """
    expect replies(typed) == answers + morning.market_board(Inn.new(7))
  })
}

test "a heat's name alone sets the fire" with scenarios {
  with_game(() => {
    expect replies("boil\nEmbers\nbuy mutton\nsimmer\nsimmer down\n") == """
      The fire is at a rolling boil (12d a day).
      The fire is down to embers (free).
      In goes 1.0 kg of mutton, for 33d. You have 7d, and room for 11.9 L.
      At this heat, it'll be raw all day.
      The fire is at a simmer (5d a day).
      That's nothing an innkeeper does. `help` lists what you can do.

      """
  })
}

test "the help lists every command" with scenarios {
  with_game(() => {
    expect replies(each("help\n", "?\n")) == """
      buy 2 turnips   buy two lots, which go straight into the pot for good
      water 5         add five liters from the well, for nothing
      heat simmer     set the fire: embers (slow), simmer, or boil (fast, but it
                      steams away much water, and burns a thick stew)
      open            open the doors, and see the day through
      shut            keep the doors shut, and let the pot cook until tomorrow.
                      Wood costs the same. You can't shut on the day of a feast
      taste           how the stew is now, and how it will be at this heat
      taste hob       the same, with the bowl that one of today's guests will get
      pot             list what's in the pot
      almanac         Gran's notes on what each ingredient does, and when
      guests          the guest book: who likes what, and their keepsakes
      invite hob friday
                      pay for a feast, two to seven days ahead, for a guest you've
                      served. It's three parties' worth of bowls and renown, and
                      one delight wins the keepsake, unless it's already won
      cancel hob      call a feast off, unless it's today or tomorrow, and get
                      half of what you paid back
      feasts          the feasts that are booked, and what another would cost
      market          see today's prices again
      quit            bank the fire and stop playing

      """
  })
}

test "the guest book says how much of a favorite it takes" with scenarios {
  with_game(() => {
    expect replies("guests\n").contains("""
      To delight someone, make what they love strong, and get their favorite tender
      for when they come. It must be 3% of the bowl, which is a kilo in 33 liters.

      """)
  })
}
