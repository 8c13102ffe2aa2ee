// This was written by the built program. Players have such files, so it must always be read.
const sample = `{"seed":7,"day":4,"purse":107,"renown":23,"heat":"embers",`
  + `"pot":{"stew":{"water":15346049,"batches":[`
  + `{"ingredient":"stock","day":0,"amount":2185218,"cooked":2,"scorched":0},`
  + `{"ingredient":"salt","day":0,"amount":65551,"cooked":2,"scorched":0},`
  + `{"ingredient":"onions","day":0,"amount":655567,"cooked":90,"scorched":0},`
  + `{"ingredient":"barley","day":0,"amount":382410,"cooked":170,"scorched":0},`
  + `{"ingredient":"carrots","day":0,"amount":600929,"cooked":130,"scorched":0},`
  + `{"ingredient":"mutton","day":0,"amount":491667,"cooked":184,"scorched":0},`
  + `{"ingredient":"turnips","day":1,"amount":1092609,"cooked":104,"scorched":0}]}},`
  + `"book":{"entries":[["wren",0],["tansy",0],["pip",0],["yusra",0],`
  + `["hob",0],["odile",0],["gudrun",0],["quill",0],["fen",0]]}}`

test "a real saved game is read, however it's laid out" {
  inn = decode(each(sample, "{sample}\n", "\u{feff}{sample}", sample.replace(",", ",\r\n  ")))
  expect (inn.day, inn.purse, inn.pot.stew.batches.size) == (4, 107, 7)
  expect json.encode(inn) == sample
}

test "the order of a saved game's fields doesn't matter" {
  var sorted = ""
  json.parse(sample).root().write_sorted_json(edit sorted)
  expect sorted != sample and decode(sorted) == decode(sample)
}

// Every text that's `node` with one field left out, at any depth.
fn with_a_field_lost(node: json.Node) -> List<Text> {
  whole = node.json()
  var damaged = List<Text>()
  if node.as_object() is some(members) {
    for member in members {
      field = "\"{member.name}\":{member.value.json()}"
      damaged.push(whole.replace("{field},", "").replace(",{field}", "").replace(field, ""))
      for inner in with_a_field_lost(member.value) {
        damaged.push(whole.replace(field, "\"{member.name}\":{inner}"))
      }
    }
  }

  if node.as_list() is some(items) {
    for item in items {
      for inner in with_a_field_lost(item) { damaged.push(whole.replace(item.json(), inner)) }
    }
  }

  damaged
}

test "a saved game that has lost any field is refused" {
  whole = each(sample, json.encode(Inn.new(7)))
  damaged = with_a_field_lost(json.parse(whole).root())
  expect damaged.size > 40
  for saved in damaged {
    _ = json.parse(saved)  // It's still JSON, so only the lost field can give it away.
    expect decode(saved) fails :damaged
  }
}
