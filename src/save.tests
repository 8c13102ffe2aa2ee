// This was written by the built program. Players have such files, so it must always be read.
const sample = `{"seed":7,"day":4,"purse":107,"renown":23,"heat":"embers",`
  + `"pot":{"stew":{"water":15346049,"batches":[`
  + `{"ingredient":"stock","day":0,"amount":2185218,"cooked":2,"scorched":0},`
  + `{"ingredient":"salt","day":0,"amount":65551,"cooked":2,"scorched":0},`
  + `{"ingredient":"onions","day":0,"amount":655567,"cooked":90,"scorched":0},`
  + `{"ingredient":"barley","day":0,"amount":382410,"cooked":170,"scorched":0},`
  + `{"ingredient":"carrots","day":0,"amount":600929,"cooked":130,"scorched":0},`
  + `{"ingredient":"mutton","day":0,"amount":491667,"cooked":184,"scorched":0},`
  + `{"ingredient":"turnips","day":1,"amount":1092609,"cooked":104,"scorched":0}]}},`
  + `"book":{"entries":[["wren",0],["tansy",0],["pip",0],["yusra",0],`
  + `["hob",0],["odile",0],["gudrun",0],["quill",0],["fen",0]]}}`

test "a real saved game is read, however it's laid out" {
  inn = decode(each(sample, "{sample}\n", "\u{feff}{sample}", sample.replace(",", ",\r\n  ")))
  expect (inn.day, inn.purse, inn.pot.stew.batches.size) == (4, 107, 7)
  expect json.encode(inn) == sample
}

test "the order of a saved game's fields doesn't matter" {
  var sorted = ""
  json.parse(sample).root().write_sorted_json(edit sorted)
  expect sorted != sample and decode(sorted) == decode(sample)
}

// Every text that's `node` with one field left out, at any depth.
fn with_a_field_lost(node: json.Node) -> List<Text> {
  whole = node.json()
  var damaged = List<Text>()
  if node.as_object() is some(members) {
    for member in members {
      field = "\"{member.name}\":{member.value.json()}"
      damaged.push(whole.replace("{field},", "").replace(",{field}", "").replace(field, ""))
      for inner in with_a_field_lost(member.value) {
        damaged.push(whole.replace(field, "\"{member.name}\":{inner}"))
      }
    }
  }

  if node.as_list() is some(items) {
    for item in items {
      for inner in with_a_field_lost(item) { damaged.push(whole.replace(item.json(), inner)) }
    }
  }

  damaged
}

test "a saved game that has lost any field is refused" {
  whole = each(sample, json.encode(Inn.new(7)))
  damaged = with_a_field_lost(json.parse(whole).root())
  expect damaged.size > 40
  for saved in damaged {
    _ = json.parse(saved)  // It's still JSON, so only the lost field can give it away.
    expect decode(saved) fails :damaged
  }
}

// The same inn with two bookings, as it has to be written and read from now on.
const feast_sample = sample.replace(
  "]]}}",
  `]]},"feasts":[{"host":"hob","day":11,"paid":30},{"host":"pip","day":6,"paid":30}]}`,
)

test "an older save has no bookings, and a newer one keeps them" {
  var inn = decode(sample)
  expect inn.feasts().is_empty()
  _ = inn.invite(:hob, :thursday)
  _ = inn.invite(:pip, :saturday)
  saved = feast_sample.replace(`"purse":107`, `"purse":47`)
  expect json.encode(inn) == saved
  expect decode(saved) == inn
}

test "a booking that couldn't have been made is refused" {
  (good, bad) = each(
    (`"day":6`, `"day":3`),
    (`"day":6`, `"day":11`),
    (`"day":11`, `"day":12`),
    (`"day":11`, `"day":72057594037927936`),
    (`"host":"pip"`, `"host":"hob"`),
    (`"host":"pip"`, `"host":"marl"`),
    (`"host":"pip"`, `"host":"gran"`),
    (`"paid":30`, `"paid":20`),
    (`"paid":30`, `"paid":31`),
    (`"paid":30`, `"paid":40`),
    (`"paid":30`, `"paid":30,"bowls":9`),
    (`"feasts"`, `"feast"`),
    (`"feasts"`, `"diary":1,"feasts"`),
    (`,"paid":30`, ""),
    (`,"day":6`, ""),
    (`"host":"pip",`, ""),
    (`"purse":107,`, ""),
  )
  expect decode(feast_sample.replace(good, bad)) fails :damaged
}

test "a booking is read on its own day, and after the price has risen" {
  risen = feast_sample.replace(`["fen",0]`, `["fen",3]`).replace(`6,"paid":30`, `4,"paid":40`)
  expect decode(risen).feasts().map(feast => (feast.day, feast.paid)) == [(11, 30), (4, 40)]
}
