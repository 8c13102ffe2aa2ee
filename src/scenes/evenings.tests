// What the guests say, and the list of what's left in the pot.
import server/scenarios { read_file, write_file }
import ../main { carry_on, replies, with_game }

test "a guest who praises the turnips says which ones are raw" with scenarios {
  with_game(() => {
    played = replies("buy 2 turnips\nopen\nbuy 2 turnips\nembers\nopen\n", args: "--seed 8")
    expect played.contains("""
      11 am: Brother Anselm, with two novices
          "Ah, turnips, and done just right! But you can't serve this morning's
          turnips raw like this! We are taught to be grateful."
          UNIMPRESSED: pays 6d for 3 bowls.

      """)
  })
}

const old_inn = `{"seed":7,"day":60,"purse":100,"renown":40,"heat":"simmer",`
  + `"pot":{"stew":{"water":20000000,"batches":[`
  + `{"ingredient":"stock","day":0,"amount":40,"cooked":2,"scorched":0},`
  + `{"ingredient":"salt","day":0,"amount":30,"cooked":2,"scorched":0},`
  + `{"ingredient":"turnips","day":21,"amount":12,"cooked":150,"scorched":0},`
  + `{"ingredient":"beans","day":22,"amount":300,"cooked":220,"scorched":0},`
  + `{"ingredient":"beans","day":25,"amount":600,"cooked":220,"scorched":0},`
  + `{"ingredient":"turnips","day":30,"amount":999,"cooked":150,"scorched":0},`
  + `{"ingredient":"salt","day":31,"amount":1000,"cooked":2,"scorched":0},`
  + `{"ingredient":"turnips","day":33,"amount":600,"cooked":150,"scorched":0},`
  + `{"ingredient":"turnips","day":33,"amount":600,"cooked":150,"scorched":0},`
  + `{"ingredient":"salt","day":58,"amount":60000,"cooked":2,"scorched":0},`
  + `{"ingredient":"turnips","day":59,"amount":1500000,"cooked":40,"scorched":0}]}},`
  + `"book":{"entries":[]}}`

test "an old inn's list doesn't date an ingredient by a speck" with scenarios {
  with_game(() => {
    write_file("inn", old_inn)
    expect carry_on("pot\n") == """
                             raw     tender  dissolved   oldest from
        turnips                -     1.5 kg        2 g   day 33
        salt                   -          -       61 g   day 31
        beans                  -          -    a trace   day 22
        Gran's stock           -          -    a trace   Gran's day
        in 20.0 L of water

      """
    expect read_file("inn") == old_inn
  })
}
