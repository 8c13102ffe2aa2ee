// Booking, canceling and holding feasts.
import server/scenarios { run_command }
import ../diary { Feast }
import ../guest_book { Delights }
import ../guests { Guest }
import ../inn { inn_with }
import ../main { carry_on, until_morning, with_game, write_save }
import ../pot { Pot, Stew, liter }

// What Gran left in the pot, in this much water.
fn grans_stew(liters: Size) -> Stew { Stew { ..Pot.inherited().stew, water: liters * liter } }

test "a guest who has been served can be invited, and the booking is kept" with scenarios {
  with_game(() => {
    expect carry_on("feasts\ninvite pip thursday\n") == """
      No feast is booked.
      A feast costs 30d.
      You've never served Pip the goose-girl.

      """
    _ = carry_on("water 3\nopen\n")
    expect carry_on("invite pip wednesday\ninvite pip thursday\n") == """
      Nobody can get up a feast by tomorrow.
      Pip the goose-girl will feast here on Thursday, day 4, wanting 9 bowls. That's
      30d, and you have 32d.

      """
    expect carry_on("feasts\n") == """
      Feasts booked:
        Thursday   Pip the goose-girl      sweet, hearty, carrots; not herby
      A feast costs 30d.

      """
    expect run_command("inn").stdout.contains("""
      Tomorrow you can count on Wren the post-rider, Lady Odile and Fen the fiddler.
      Feasts booked:
        Thursday   Pip the goose-girl      sweet, hearty, carrots; not herby

      At the market, by the lot (you have 32d):
      """)
  })
}

test "inviting and canceling give the first refusal that applies" with scenarios {
  with_game(() => {
    write_save(inn_with(day: 10, purse: 104, renown: 40, served: [
      (:hob, 1),
      (:pip, 3),
      (:fen, 0),
      (:quill, 3),
    ]))
    typed = [
      "invite hob",
      "invite gran friday",
      "invite hob fri",
      "invite marl thursday",
      "INVITE Hob Wednesday",
      "invite hob thursday",
      "invite fen thursday",
      "invite fen wednesday",
      "invite pip friday",
      "invite fen friday",
      "invite fen monday",
      "feasts",
      "cancel",
      "cancel fen",
      "cancel hob",
      "cancel hob",
      "feasts",
    ]
    expect carry_on(typed.join("\n")) == """
      Say who and which day, as in `invite hob friday`.
      Say who and which day, as in `invite hob friday`.
      Say who and which day, as in `invite hob friday`.
      You've never served Marl the ferryman.
      Hob the carter will feast here on Wednesday, day 17, wanting 9 bowls. That's
      50d, and you have 54d.
      Hob the carter already has a feast booked.
      Nobody can get up a feast by tomorrow.
      Wednesday is already taken.
      Pip the goose-girl will feast here on Friday, day 12, wanting 9 bowls. That's
      50d, and you have 4d.
      Pip the goose-girl has already left a keepsake, and won't leave another.
      You can't pay 5d for today's wood. Lower the heat: embers are free.
      Friday is already taken.
      That comes to 50d, and you have 4d.
      Feasts booked:
        Friday     Pip the goose-girl      sweet, hearty, carrots; not herby
        Wednesday  Hob the carter          savory, thick, potatoes; not sour
      A feast costs 50d.
      Say whose feast, as in `cancel hob`.
      Fen the fiddler has no feast booked.
      The feast is off. You get 25d back, and have 29d.
      Hob the carter has no feast booked.
      Feasts booked:
        Friday     Pip the goose-girl      sweet, hearty, carrots; not herby
      A feast costs 50d.

      """
  })
}

test "a feast for a keepsake that's already won is booked, with a warning" with scenarios {
  with_game(() => {
    won = Guest.all.first_items(10).map(guest => (guest, Delights(3)))
    write_save(inn_with(purse: 262, served: won + [(:quill, 2)]))
    expect carry_on("invite quill friday\ninvite hob thursday\ninvite hob saturday\n") == """
      Quill the tax clerk will feast here on Friday, day 5, wanting 6 bowls. That's
      130d, and you have 132d.
      Hob the carter will feast here on Thursday, day 4, wanting 9 bowls. That's
      130d, and you have 2d.
      Hob the carter has already left a keepsake, and won't leave another.
      You can't pay 5d for today's wood. Lower the heat: embers are free.
      Hob the carter already has a feast booked.

      """
  })
}

test "the refund is half of what was paid, though a keepsake has raised the price" with scenarios {
  with_game(() => {
    write_save(inn_with(day: 6, purse: 200, served: [(:pip, 2), (:hob, 0)]))
    _ = carry_on("invite hob thursday\nbuy 1 barley\nopen\nbuy 3 carrots\nbuy 1 salt\nopen\n")
    expect carry_on("feasts\ncancel hob\ninvite hob thursday\n") == """
      Feasts booked:
        Thursday   Hob the carter          savory, thick, potatoes; not sour
      A feast costs 40d.
      The feast is off. You get 15d back, and have 241d.
      Hob the carter will feast here on Thursday, day 11, wanting 9 bowls. That's
      40d, and you have 201d.

      """
  })
}

test "a feast that's cooked for wins the keepsake, and the next costs more" with scenarios {
  with_game(() => {
    _ = carry_on("water 3\nopen\ninvite pip thursday\n")
    played = carry_on(
      "buy 1 barley\nwater 6\nopen\ncancel pip\nwater 6\nopen\n"
        + "buy 3 carrots\nbuy 1 salt\nwater 2\ntaste pip\nopen\nfeasts\n"
    )
    expect played.contains("""
      Tomorrow you can count on Tansy the herbwife, Pip the goose-girl, Gudrun the
      drover and Quill the tax clerk.
      Feasts booked:
        Thursday   Pip the goose-girl      sweet, hearty, carrots; not herby

      """)
    expect played.contains("\nPip the goose-girl has already set out.\n")
    expect played.contains("""
      On the road today, wanting 17 bowls:
         1 pm  Tansy the herbwife      herby, brothy, mushrooms; not fiery
         2 pm  Pip the goose-girl      sweet, hearty, carrots; not herby
         7 pm  Gudrun the drover       earthy, thick, barley; not sweet
         8 pm  Quill the tax clerk     sour, brothy, cabbage; not fiery
      Tomorrow you can count on Pip the goose-girl, Yusra the spice trader and Fen
      the fiddler.
      Feasts booked:
        today      Pip the goose-girl      sweet, hearty, carrots; not herby

      """)
    expect played.contains("""
      You taste it, and think ahead to Pip the goose-girl.
                         now          2 pm      tomorrow
        savory            15 *          16 *          17 *
        sweet             12            32 **         35 **
        earthy             2             2             2
        sour               0             0             0
        herby              1             1             1
        fiery              0             0             0
        salty             16 *          17 *          18 *
        bitter             0             0             0
        body       brothy 22     hearty 28     hearty 30
        raw               12%            0%            0%
        tender             1%           13%           14%
        carrots            0%           12%           13%
        (* noticeable, ** strong, *** overpowering)
        (tender carrots must make up 3% to count as a favorite)

      == Thursday's guests =========================================================
      1 pm: Tansy the herbwife, with her apprentice
          "I do wish it were more herby. I wouldn't prescribe it."
          UNIMPRESSED: pays 4d for 2 bowls.

      2 pm: Pip the goose-girl, at the head of a feast
          "I'd walk a mile for the sweetness of this morning's carrots. Ah, carrots,
          and done just right! It's the best thing that's EVER happened!"
          DELIGHTED: pays 54d for 9 bowls.

      7 pm: Gudrun the drover, with three hands
          "I can't abide sweet food, and this reeks of this morning's carrots. I
          kept hoping for more earthiness. I wouldn't dip sheep in it."
          DISGUSTED: pays 4d for 4 bowls.

      8 pm: Quill the tax clerk, with his bodyguard
          "I kept hoping for more sharpness. I shall note it as a loss."
          UNIMPRESSED: pays 4d for 2 bowls.

      Pip the goose-girl lingers by the fire, and leaves a very good feather on the
      mantel. "I knew your gran. She let me stir it once. So some of it's mine."

      Takings: 66d for 17 bowls, less 5d for wood. Purse: 94d. Renown: 34 (was 14).

      """)
    expect played.ends_with("No feast is booked.\nA feast costs 40d.\n")
  })
}

test "a feast isn't lost if the doors can't open for want of wood" with scenarios {
  with_game(() => {
    feast = Feast { host: :hob, day: 8, paid: 30 }
    write_save(inn_with(day: 8, purse: 11, heat: :boil, served: [(:hob, 0)], feasts: [feast]))
    expect carry_on("open\nfeasts\n") == """
      You can't pay 12d for today's wood. Lower the heat: embers are free.
      Feasts booked:
        today      Hob the carter          savory, thick, potatoes; not sour
      A feast costs 30d.

      """

    evening = until_morning("simmer\nopen\n")
    expect evening.contains("""
      noon: Hob the carter, at the head of a feast
          "A nice hint of your gran's mutton, though I could stand it more savory. I
          wanted a meal, not a drink. Well. It was warm."
          UNIMPRESSED: pays 18d for 9 bowls.

      """)
    expect evening.contains(
      "\nTakings: 53d for 22 bowls, less 5d for wood. Purse: 59d. Renown: 27 (was 20).\n"
    )
    expect carry_on("feasts\n") == "No feast is booked.\nA feast costs 30d.\n"
  })
}

test "a host who was on the road anyway comes once, and may go short" with scenarios {
  with_game(() => {
    write_save(inn_with(day: 6, purse: 100, stew: grans_stew(liters: 9), served: [(:brask, 0)]))
    played = carry_on(
      "invite brask monday\nopen\nwater 8\nopen\n"
        + "water 2\ninvite brask monday\ncancel brask\ntaste\nopen\n"
    )
    expect played.contains("""
      Tomorrow you can count on Hob the carter, Sergeant Brask and Gudrun the
      drover.
      Feasts booked:
        Monday     Sergeant Brask          savory, thick, beans; not herby

      """)
    expect played.contains("""
      On the road today, wanting 26 bowls:
         noon  Hob the carter          savory, says Gran's book
         5 pm  Sergeant Brask          savory, thick, beans; not herby
         7 pm  Gudrun the drover       earthy, says Gran's book
         9 pm  Fen the fiddler         sweet, hearty, apples; not earthy
      Tomorrow you can count on Wren the post-rider, Tansy the herbwife and Fen the
      fiddler.
      Feasts booked:
        today      Sergeant Brask          savory, thick, beans; not herby

      """)
    expect played.contains("""
      Sergeant Brask already has a feast booked.
      Sergeant Brask has already set out.
      You taste it, and think ahead to the first guest and the last.
                         now          noon          5 pm      tomorrow
        savory            29 *          31 **         34 **         33 **
        sweet             12            13            14            15 *
        earthy             3             4             4             4
        sour               0             0             0             0
        herby              2             2             2             2
        fiery              0             0             0             0
        salty             16 *          17 *          19 *          20 *
        bitter             0             0             0             0
        body       hearty 27     hearty 30     hearty 33     hearty 37
        raw                0%            0%            0%            0%
        tender             3%            3%            4%            0%
        (* noticeable, ** strong, *** overpowering)
      There won't be enough to go round.

      == Monday's guests ===========================================================
      noon: Hob the carter, with his two sons
          "I'd walk a mile for the meatiness of your gran's mutton. It's rich with
          your gran's mutton. It could do with more tender pieces to chew. That'll
          stick to the ribs."
          PLEASED: pays 12d for 3 bowls.

      5 pm: Sergeant Brask, at the head of a feast
          "Oh, that's properly savory! That'll be your gran's mutton. There's
          goodness in it from your gran's mutton. I fished about for tender pieces,
          and came up short. A man could march on that."
          PLEASED: pays 36d for only 9 of 15 bowls.

      7 pm: Gudrun the drover leaves hungry. You won't scrape the pot for anyone.

      9 pm: Fen the fiddler leaves hungry. You won't scrape the pot for anyone.

      Takings: 48d for 12 bowls, less 5d for wood. Purse: 193d. Renown: 41 (was 38).

      """)
  })
}

test "a host who'll be turned away has no column, and costs three parties' renown" with scenarios {
  with_game(() => {
    write_save(
      inn_with(
        day: 11,
        purse: 100,
        renown: 96,
        heat: :embers,
        stew: grans_stew(liters: 14),
        served: [(:quill, 1), (:fen, 0)],
      )
    )
    played = carry_on("invite fen saturday\nopen\nwater 5\nopen\ntaste fen\nopen\n")
    expect played.contains("""
      Tomorrow you can count on Wren the post-rider, Brother Anselm, Quill the tax
      clerk and Fen the fiddler.
      Feasts booked:
        Saturday   Fen the fiddler         sweet, hearty, apples; not earthy

      """)
    expect played.contains("""
      You taste it, and think ahead to Fen the fiddler.
                         now      tomorrow
        savory            26 *          27 *
        sweet             12            11
        earthy             2             3
        sour               0             0
        herby              2             2
        fiery              0             0
        salty             14            15 *
        bitter             0             0
        body       brothy 17     hearty 26
        raw                0%            0%
        tender             9%            3%
        apples             0%            0%
        (* noticeable, ** strong, *** overpowering)
        (tender apples must make up 3% to count as a favorite)
      There won't be enough to go round.

      """)
    expect played.contains("""
      8 pm: Quill the tax clerk leaves hungry. You won't scrape the pot for anyone.

      9 pm: Fen the fiddler leaves hungry. You won't scrape the pot for anyone.

      Takings: 23d for 10 bowls, less 0d for wood. Purse: 205d. Renown: 29 (was 51).

      """)
  })
}
