import shading { vec2 }
import test_tabs { becomes_true, css, wait }
import ../testing/landmarks { on_b }
import ./looking { Visit, open_room, twin_after }

with test_tabs

// The figures for bodies, cloth, air and puddles, and then for the amount supplied.
fn microliters(room: Visit) -> List<Int> {
  room.tab.texts(css(".waters strong")).map(text => {
    text.replace(",", "").replace(" µL", "").to_int() else panic("{text} isn't an amount")
  })
}

test "the water on the page adds up, before and after a drip" {
  set_time_limit(2m)
  room = open_room(1200, 700)
  expect room.tab.texts(css(".waters li span")) == ["Bodies", "Cloth", "Air", "Puddles", "Supplied"]
  before = microliters(room)
  expect before[..4].sum() == before[4]

  // There are 600 on each coin, and each twin holds three tenths of 52.9.
  expect before[3] == 2400 and 31 <= before[1] <= 32 and 924 <= before[2] <= 925

  room.tap("Drip", vec2(35, 12))
  wait(300ms)
  after = microliters(room)
  expect after[..4].sum() == after[4] and after[4] == before[4] + 250 and after[3] > 2600
  expect room.tab.has_text(css(".hint"), " 23 drops left.")
}

test "the notebook, the tags and the diary follow the crowd into its shelter" {
  set_time_limit(16m)
  room = open_room(1200, 700)
  expect room.tab.has_text(css(".task"), "Which cloth will they choose?")

  // Hurrying is four times as fast.
  room.tab.set_frame_rate(20)
  room.tab.click("Hurry")
  wait(40s)
  entry = copy twin_after(160s).diary.entries[0]
  (winner, loser) = (entry.cloth.id, 1 - entry.cloth.id)
  expect room.tab.texts(css(".entry"))
    == ["The crowd chose cloth {["A", "B"][winner]}. {entry.story()}"]

  counts = room.tab.texts(css(".crowds strong")).filter_map(text => text.to_int())
  expect counts.size == 3 and counts.sum() == 72 and counts[winner] > 40 and counts[loser] < 10
  expect room.tab.texts(css(".tag")) == ["A {counts[0]}", "B {counts[1]}"]

  // The chart's lines are 72 less the count, so the winner's ends near the top.
  line = room.tab.attribute(css("polyline:nth-of-type({winner + 1})"), "points") else ""
  expect (line.cut_last(',').1?.to_int() else 72) < 32
  expect room.tab.has_text(css(".task"), "how little does it take")

  room.tap("Crumb", vec2(80, 30))
  wait(300ms)
  expect room.tab.texts(css(".task")) == ["You've tried 1 crumb so far."]

  // Not even for a moment do the new twins wear the old ones' counts.
  room.tab.click("Start again")
  room.tab.click("Clear it all")
  tags = room.tab.texts(css(".tag")).filter_map(tag => tag[2..].to_int())
  expect tags.size == 2 and tags.all(count => count < 25)
  expect room.tab.count(css(".entry")) == 0
}

// The heights of a line's points, measured down from 72 woodlice.
fn chart_line(room: Visit, nth: Int) -> List<Int> {
  points = room.tab.attribute(css("polyline:nth-of-type({nth})"), "points") else ""
  points.words().list().filter_map(point => point.cut(',').1?.to_int())
}

test "the diary and the chart tell a new B from the old one" {
  set_time_limit(16m)
  room = open_room(1200, 700, seed: 14)
  room.tab.set_frame_rate(20)
  room.tab.click("Hurry")
  wait(25.75s)
  chosen = "The crowd chose cloth B. It took 1 min 3 s, with no help."
  expect room.tab.texts(css(".entry")) == [chosen]
  (spare, gingham) = (chart_line(room, 1), chart_line(room, 2))
  expect gingham.any(depth => depth < 32)

  room.put_away(on_b)
  room.tap("Drape", vec2(80, 75))
  expect becomes_true(30s, () => room.tab.count(css(".entry")) == 2)
  expect room.tab.texts(css(".diary strong"))
    == ["The crowd moved from the old B to B.", "The crowd chose cloth B."]
  expect room.tab.texts(css(".entry"))[1] == chosen

  dots = chart_line(room, 2)
  expect dots[..gingham.size].all(depth => depth == 72) and dots.any(depth => depth < 42)
  expect chart_line(room, 1)[..spare.size] == spare
}

test "a phone opens the notebook with a button" {
  set_time_limit(2m)
  room = open_room(390, 800)
  expect not room.tab.is_visible("Where the water is")
  room.tab.click("Open the notebook")
  expect room.tab.is_visible("Where the water is")
  room.tab.click("Close")
  expect not room.tab.is_visible("Where the water is")
}
