// What the guests say and leave, and the list of what's left in the pot.
import server/scenarios { read_file, write_file }
import ../guest_book { Delights }
import ../guests { Guest }
import ../inn { inn_with }
import ../main { carry_on, replies, until_morning, with_game, write_save }
import ../pot { Batch, Stew, gram, kilogram, liter }

test "a guest who praises the turnips says which ones are raw" with scenarios {
  with_game(() => {
    played = replies("buy 2 turnips\nopen\nbuy 2 turnips\nembers\nopen\n", args: "--seed 8")
    expect played.contains("""
      11 am: Brother Anselm, with two novices
          "Ah, turnips, and done just right! But you can't serve this morning's
          turnips raw like this! We are taught to be grateful."
          UNIMPRESSED: pays 6d for 3 bowls.

      """)
  })
}

test "a purchase that's two weeks old is named by its day, and not as last week's" with scenarios {
  with_game(() => {
    stew = Stew {
      water: 14 * liter,
      batches: [
        Batch { ingredient: :stock, day: 0, amount: 300 * gram, cooked: 2 },
        Batch { ingredient: :turnips, day: 8, amount: 4 * kilogram, cooked: 150 },
        Batch { ingredient: :carrots, day: 9, amount: 4 * kilogram, cooked: 130 },
        Batch { ingredient: :bones, day: 15, amount: 2 * kilogram, cooked: 260 },
        Batch { ingredient: :salt, day: 21, amount: 80 * gram, cooked: 2 },
      ],
    }

    write_save(inn_with(day: 22, renown: 60, stew: stew))
    expect until_morning("open\n") == """

      == Monday's guests ===========================================================
      11 am: Wren the post-rider, with a stable boy
          "I can't abide earthy food, and this reeks of the old turnips from day 8.
          You could point a wall with this. My horse wouldn't touch it."
          DISGUSTED: pays 2d for 2 bowls.

      11 am: Brother Anselm, with two novices
          "I'd walk a mile for the earthiness of the old turnips from day 8. It's so
          thick that my spoon stands up. Something's turned bitter. I'd say the old
          turnips from day 8. We are taught to be grateful."
          UNIMPRESSED: pays 6d for 3 bowls.

      noon: Hob the carter, with his two sons
          "Oh, that's properly savory! That'll be last week's bones. Something's
          turned bitter. I'd say the old turnips from day 8. Fills a hole."
          CONTENT: pays 9d for 3 bowls.

      1 pm: Tansy the herbwife, with her apprentice
          "You could point a wall with this. There's a bitter edge from the old
          turnips from day 8. I have a root for what this will do to me."
          DISGUSTED: pays 2d for 2 bowls.

      4 pm: Marl the ferryman, with two wet passengers
          "There's a bitter edge from the old turnips from day 8. I kept hoping for
          more sharpness. I've bailed better out of the boat."
          DISGUSTED: pays 3d for 3 bowls.

      9 pm: Fen the fiddler, with the band
          "Ugh, so earthy! There's no getting away from the old turnips from day 8.
          There's a bitter edge from the old turnips from day 8. There's a dirge in
          this."
          DISGUSTED: pays 4d for 4 bowls.

      Takings: 26d for 17 bowls, less 5d for wood. Purse: 61d. Renown: 37 (was 60).

      Still in the pot at closing time:
                             raw     tender  dissolved   oldest from
        turnips                -          -     2.8 kg   day 8
        carrots                -          -     2.8 kg   day 9
        bones                  -          -     1.4 kg   day 15
        Gran's stock           -          -      211 g   Gran's day
        salt                   -          -       56 g   day 21
        in 7.8 L of water

      == Tuesday morning, day 23 ===================================================
      The pot holds 14.9 L of thick stew, with room for 25.0 L more. The fire is at
      a simmer (5d a day).

      """
  })
}

test "the twelfth keepsake fills the mantel, and the next day is like any other" with scenarios {
  with_game(() => {
    served: List<(Guest, Delights)> =
      Guest.all.map(guest => (guest, if guest == :pip { 2 } else { 3 }))
    write_save(inn_with(day: 6, purse: 200, served: served))
    expect carry_on("feasts\n") == "No feast is booked.\nA feast costs 140d.\n"
    expect not until_morning("buy 1 barley\nopen\n").contains("mantel")
    expect until_morning("buy 3 carrots\nbuy 1 salt\nopen\n").contains("""
      Pip the goose-girl lingers by the fire, and leaves a very good feather on the
      mantel. "I knew your gran. She let me stir it once. So some of it's mine."

      The mantel is full. Every traveler on this road has left something there,
      and they've stopped calling it your grandmother's stew. It's yours now, and
      there's still a little of hers in it. Tomorrow it will want water.

      Takings: 52d for 14 bowls, less 5d for wood. Purse: 256d. Renown: 43 (was 30).

      """)
    expect carry_on("guests\nfeasts\n") == """
                                loves     hates     likes it  favorite   delighted
        Wren the post-rider     fiery     earthy    brothy    bacon      3 of 3
        Brother Anselm          earthy    fiery     brothy    turnips    3 of 3
        Hob the carter          savory    sour      thick     potatoes   3 of 3
        Tansy the herbwife      herby     fiery     brothy    mushrooms  3 of 3
        Lady Odile              herby     earthy    hearty    mutton     3 of 3
        Pip the goose-girl      sweet     herby     hearty    carrots    3 of 3
        Marl the ferryman       sour      sweet     hearty    eel        3 of 3
        Sergeant Brask          savory    herby     thick     beans      3 of 3
        Yusra the spice trader  fiery     sour      hearty    onions     3 of 3
        Gudrun the drover       earthy    sweet     thick     barley     3 of 3
        Quill the tax clerk     sour      fiery     brothy    cabbage    3 of 3
        Fen the fiddler         sweet     earthy    hearty    apples     3 of 3
      To delight someone, make what they love strong, and get their favorite tender
      for when they come. It must be 3% of the bowl, which is a kilo in 33 liters.
      On the mantel (12 of 12): a dented post horn, a beeswax candle, a horse brass,
      a silver sickle, a crested spoon, a very good feather, a brass rowlock, a
      tunic button, a sandalwood box, a bellwether's bell, a receipt, marked PAID
      and a fiddle peg.
      No feast is booked.
      A feast costs 150d.

      """

    next_day = until_morning("open\n")
    expect not next_day.contains("mantel")
    expect next_day.contains(
      "\nTakings: 60d for 18 bowls, less 5d for wood. Purse: 311d. Renown: 48 (was 43).\n"
    )
  })
}

const old_inn = `{"seed":7,"day":60,"purse":100,"renown":40,"heat":"simmer",`
  + `"pot":{"stew":{"water":20000000,"batches":[`
  + `{"ingredient":"stock","day":0,"amount":40,"cooked":2,"scorched":0},`
  + `{"ingredient":"salt","day":0,"amount":30,"cooked":2,"scorched":0},`
  + `{"ingredient":"turnips","day":21,"amount":12,"cooked":150,"scorched":0},`
  + `{"ingredient":"beans","day":22,"amount":300,"cooked":220,"scorched":0},`
  + `{"ingredient":"beans","day":25,"amount":600,"cooked":220,"scorched":0},`
  + `{"ingredient":"turnips","day":30,"amount":999,"cooked":150,"scorched":0},`
  + `{"ingredient":"salt","day":31,"amount":1000,"cooked":2,"scorched":0},`
  + `{"ingredient":"turnips","day":33,"amount":600,"cooked":150,"scorched":0},`
  + `{"ingredient":"turnips","day":33,"amount":600,"cooked":150,"scorched":0},`
  + `{"ingredient":"salt","day":58,"amount":60000,"cooked":2,"scorched":0},`
  + `{"ingredient":"turnips","day":59,"amount":1500000,"cooked":40,"scorched":0}]}},`
  + `"book":{"entries":[]}}`

test "an old inn's list doesn't date an ingredient by a speck" with scenarios {
  with_game(() => {
    write_file("inn", old_inn)
    expect carry_on("pot\n") == """
                             raw     tender  dissolved   oldest from
        turnips                -     1.5 kg        2 g   day 33
        salt                   -          -       61 g   day 31
        beans                  -          -    a trace   day 22
        Gran's stock           -          -    a trace   Gran's day
        in 20.0 L of water

      """
    expect read_file("inn") == old_inn
  })
}
