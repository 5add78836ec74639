import shading { vec2 }
import test_tabs { becomes_true, css, wait }
import ../room/wording
import ../testing/charts { chart_line }
import ../testing/landmarks { on_b }
import ../testing/looking { twin_after }
import ../testing/visit { Visit, hurry_for, open_room }

with test_tabs

// The figures for bodies, cloth, air and puddles, and then for the amount supplied.
fn microliters(room: Visit) -> List<Int> {
  room.tab.texts(css(".waters strong")).map(text => {
    text.replace(",", "").replace(" µL", "").to_int() else panic("{text} isn't an amount")
  })
}

test "the water on the page adds up, before and after a drip" {
  set_time_limit(2m)
  room = open_room(1200, 700)
  expect room.tab.texts(css(".waters li span")) == ["Bodies", "Cloth", "Air", "Puddles", "Supplied"]
  before = microliters(room)
  expect before[..4].sum() == before[4]

  // There are 600 on each coin, and each twin holds three tenths of 52.9.
  expect before[3] == 2400 and 31 <= before[1] <= 32 and 924 <= before[2] <= 925

  room.tap("Drip", vec2(35, 12))
  wait(300ms)
  after = microliters(room)
  expect after[..4].sum() == after[4] and after[4] == before[4] + 250 and after[3] > 2600
  expect room.tab.has_text(css(".hint"), " 23 drops left.")
}

test "the notebook, the tags and the diary follow the crowd into its shelter" {
  set_time_limit(16m)
  room = open_room(1200, 700)
  expect room.tab.has_text(css(".task"), "Which cloth will they choose?")

  room.hurry()
  hurry_for(160s)
  entry = copy twin_after(160s).diary.entries[0]
  (winner, loser) = (entry.cloth.id, 1 - entry.cloth.id)
  expect room.tab.texts(css(".entry"))
    == ["The crowd chose cloth {["A", "B"][winner]}. {wording.story(entry)}"]

  counts = room.tab.texts(css(".crowds strong")).filter_map(text => text.to_int())
  expect counts.size == 3 and counts.sum() == 72 and counts[winner] > 40 and counts[loser] < 10
  expect room.tab.texts(css(".tag")) == ["A {counts[0]}", "B {counts[1]}"]
  expect (chart_line(room, "polyline:nth-of-type({winner + 1})").last() else 0) > 40
  expect room.tab.has_text(css(".task"), "how little does it take")

  room.tap("Crumb", vec2(80, 30))
  wait(300ms)
  expect room.tab.texts(css(".task")) == ["You've tried 1 crumb so far."]

  // Not even for a moment do the new twins wear the old ones' counts.
  room.tab.click("Start again")
  room.tab.click("Clear it all")
  tags = room.tab.texts(css(".tag")).filter_map(tag => tag[2..].to_int())
  expect tags.size == 2 and tags.all(count => count < 25)
  expect room.tab.count(css(".entry")) == 0
}

const line_of_a = "polyline:nth-of-type(1)"
const line_of_b = "polyline:nth-of-type(2)"

test "the diary and the chart tell a new B from the old one" {
  set_time_limit(16m)
  room = open_room(1200, 700, seed: 14)
  room.hurry()
  hurry_for(103s)
  chosen = "The crowd chose cloth B. It took 1 min 3 s, with no help."
  expect room.tab.texts(css(".entry")) == [chosen]
  (spare, gingham) = (chart_line(room, line_of_a), chart_line(room, line_of_b))
  expect gingham.any(count => count > 40)

  room.put_away(on_b)
  room.tap("Drape", vec2(80, 75))
  expect becomes_true(30s, () => room.tab.count(css(".entry")) == 2)
  expect room.tab.texts(css(".diary strong"))
    == ["The crowd moved from the old B to B.", "The crowd chose cloth B."]
  expect room.tab.texts(css(".entry"))[1] == chosen

  dots = chart_line(room, line_of_b)
  expect dots[..gingham.size].all(count => count == 0) and dots.any(count => count > 30)
  expect chart_line(room, line_of_a)[..spare.size] == spare
}

test "a phone opens the notebook with a button" {
  set_time_limit(2m)
  room = open_room(390, 800)
  expect not room.tab.is_visible("Where the water is")
  room.tab.click("Open the notebook")
  expect room.tab.is_visible("Where the water is")
  room.tab.click("Close")
  expect not room.tab.is_visible("Where the water is")
}
