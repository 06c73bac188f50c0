import shading { vec2 }
import ./hand { Pointer }
import ./testing/splits { begin_landing, stir_away }
import ./testing/survey { strays }
import ./testing/voyage { Voyage }

test "the headlines tell a voyage in order, and the tally is the colony's as each step begins" {
  set_time_limit(5m)
  var world = World.new(2), story = List<Text>()
  for _ in 0..220 * 60 {
    census = world.ants.colony.census()
    world.step()
    if not is_news_due(world) { continue }

    news = News.of(world)
    expect news.census == census
    if not story.has(news.headline) { story.push(news.headline) }
  }

  expect story == [
    "Adrift, and reaching for a bank.",
    "Only a stone. They look further.",
    "An arm holds! They climb ashore.",
    "Ashore, in a trembling tower.",
    "Rain! They gather up their young.",
    "The tower melts into a raft.",
    "They ride out the flood.",
  ]
}

test "the news is due five times a second, and a whole raft has no strays to speak of then" {
  var voyage = Voyage(1, 0), readings = 0
  for _ in 0..10 * 60 {
    voyage.step()
    if not is_news_due(voyage.world) { continue }
    readings += 1
    expect strays(voyage.world) < 10
  }

  expect readings == 50
}

test "a cut raft is in the news" {
  var world = World.new(1)
  for k in 0..100 {
    uv = vec2(0.53, 0.1 + min(F32(k) / 30, 1) * 0.8)
    world.step(Pointer { uv, is_pressed: k < 40, tool: :leaf })
  }

  expect News.of(world).headline == "The raft has parted, and the pieces paddle back."
}

test "the headlines follow a raft that's stirred from its tower, until it's back before the rain" {
  set_time_limit(10m)
  var voyage = begin_landing(3), story = List<Text>()
  stir_away(edit voyage, 25)
  voyage.wait_until(400, now => {
    expect not now.weather.is_raining()
    latest = News.of(now).headline
    if not story.has(latest) { story.push(latest) }
    latest == "Ashore, in a trembling tower."
  })

  expect story == [
    "The rest paddle for the bank.",
    "An arm holds! They climb ashore.",
    "Ashore, in a trembling tower.",
  ]
}
