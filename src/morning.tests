import ./guests { Guest }

test "those who are promised for tomorrow are on the road tomorrow" (seed: u64) {
  var inn = Inn.new(seed)
  news = road_news(inn).words().list().join(" ")
  promise = news.cut_text("Tomorrow you can count on").1 else panic("someone always comes")
  promised = Guest.all.filter(guest => promise.contains(guest.label))
  _ = inn.open()
  expect promised.size == 3
  expect promised.all(guest => inn.expected().has(guest))
}
