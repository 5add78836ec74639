import ./page/report { Report }
import ./room/cloth { Cloth, Piece }
import ./room/names { Names }
import ./room/wording
import ./rules/mind { Activity }
import ./testing/charts { counts_along }
import ./testing/entries { plain_headline, told }
import ./testing/landmarks { far_over_fence, on_b, putting_away }

fn World.run_for(edit self, seconds: Size) {
  for _ in 0..seconds * steps_per_second { @step() }
}

fn World.count_under(self, cloth: Cloth) -> Int { @lice.count(louse => cloth.is_over(louse.at)) }

test "the woodlice crowd into one of two identical shelters, and it isn't always the same one" {
  set_time_limit(3m)
  var winners = List<Int>()
  for seed in 1..=6 {
    var world = World.new(seed)
    world.run_for(360)
    (left, right) =
      (world.count_under(world.fort.cloths[0]), world.count_under(world.fort.cloths[1]))
    winners.push(
      if left >= 40 and right <= 8 { 0 } else if right >= 40 and left <= 8 { 1 } else { -1 }
    )
  }

  // A stand-off between two crowds can last for several minutes, though that's rare.
  expect winners.has(0) and winners.has(1) and winners.count(winner => winner == -1) <= 1
}

test "through a day and a night, everyone comes out to eat and drink, and no water is added" {
  set_time_limit(3m)
  var world = World.new(3), ate = Set<Int>(), drank = Set<Int>()
  supplied = world.water.supplied
  for _ in 0..sky.day_seconds * 2 {
    world.run_for(1)
    for louse in world.lice {
      expect pen.contains(louse.at) and louse.needs(world.water).water <= mind.full_body
      if louse.activity == :eating { _ = ate.add(louse.id) }
      if louse.activity == :drinking { _ = drank.add(louse.id) }
    }

    expect world.water.tally().puddles > 1000
  }

  expect (ate.size, drank.size) == (water.most_lice, water.most_lice)
  expect world.water.supplied == supplied
  expect world.lice.count(louse => louse.activity == :parched) <= 3
}

// One woodlouse at the left end of the pen, with a sodden cloth at the right end or with none.
fn lone_louse(seed: Int, has_shelter: Bool) -> World {
  var world = World.new(seed)
  world.lice = [Louse { ..world.lice[0], at: vec2(20, 50), hunger: 0 }]
  world.fort = Fort()
  if has_shelter {
    _ = world.fort.drape(:gingham, Pose { at: vec2(135, 50), angle: 0 }, lift: 0)
    world.water.pour(water.cloth(0), air.capacity(world.fort.cloths[0]))
  }

  world
}

test "a woodlouse takes the very same path with a shelter across the room as with none" {
  set_time_limit(2m)
  seed = each(1..=5)
  var with_shelter = lone_louse(seed, true), without = lone_louse(seed, false)
  for _ in 0..30 * steps_per_second {
    // The hem is at x = 114, and this is three body lengths short of it.
    if without.lice[0].at.x > 99 { break }
    with_shelter.step()
    without.step()
    expect with_shelter.lice[0].at == without.lice[0].at
  }

  expect without.seconds() > 6
}

// A lone woodlouse that's as hungry or thirsty as its errand needs, and a sodden cloth at
// `shelter`.
fn on_errand(seed: Int, errand: Activity, shelter: Vec2) -> World {
  var world = lone_louse(seed, false)
  _ = world.fort.drape(:tartan, Pose { at: shelter, angle: 0 }, lift: 0)
  world.water.pour(water.cloth(0), air.capacity(world.fort.cloths[0]))

  // With these to spare no fresh crumb falls. Whether one can land depends on where the cloth is,
  // and the two rooms would then be rolling different dice.
  for _ in 0..3 { _ = world.perform(:crumb(vec2(155, 50))) }
  if errand == :foraging { world.lice[0].hunger = mind.hungry_at }
  if errand == :seeking_water {
    body = water.body(0)
    world.water.move(body, water.room, world.water.held(body) - mind.thirsty_below)
  }

  world
}

// Both rooms have a cloth, so that their air gets the same water from it.
test "hungry, thirsty or neither, it takes the same path wherever the far shelter lies" {
  set_time_limit(2m)
  seed = each(15..=20)
  errand = each(Activity.wandering, :foraging, :seeking_water)
  var one = on_errand(seed, errand, vec2(130, 45)), other = on_errand(seed, errand, vec2(135, 75))
  var steps_on_errand = 0
  for _ in 0..30 * steps_per_second {
    // The nearer hem is at x = 115, and this is three body lengths short of it.
    if one.lice[0].at.x > 100 { break }
    one.step()
    other.step()
    expect one.lice[0] == other.lice[0]
    if one.lice[0].activity == errand { steps_on_errand += 1 }
  }

  expect steps_on_errand > 0
}

// A cloth dries into the air of the whole room, which makes it a little damper everywhere and gives
// the coins more dew. Neither says where the cloth is.
test "all that a sodden shelter changes across the room is the humidity, by one percent at most" {
  set_time_limit(2m)
  var with_shelter = lone_louse(1, true), without = lone_louse(1, false)
  (with_shelter.lice, without.lice) = ([], [])
  far_floor = List.filled_by(patches.count, patch => patch).filter(patch => {
    at = pen.middle_of(patch)
    at.x < 99 and puddles.coins.all(coin => (coin - at).length() > 15)
  })

  expect far_floor.size > 1000
  for _ in 0..60 {
    with_shelter.run_for(1)
    without.run_for(1)
    for patch in far_floor {
      (spot, bare) = (with_shelter.spots[patch], without.spots[patch])
      expect spot == bare or spot == Spot { ..bare, damp: bare.damp + 1 }
    }
  }
}

test "a woodlouse that has dried out curls up where it is, until a drip revives it" {
  var world = lone_louse(1, false)
  world.water.move(water.body(0), water.room, mind.full_body)
  world.run_for(2)
  curled = copy world.lice[0]
  world.run_for(10)
  expect curled.curl == 1 and (world.lice[0].activity, world.lice[0].at) == (:parched, curled.at)

  expect world.perform(:drip(curled.at)) is none
  world.run_for(10)
  expect world.lice[0].curl == 0 and (world.lice[0].at - curled.at).length() > 5
}

test "a woodlouse at a heap of crumbs eats its fill and goes, long before it dries out" {
  set_time_limit(2m)
  var world = lone_louse(1, false), ticks_eating = 0
  world.lice[0].hunger = mind.hungry_at
  for _ in 0..20 { expect world.perform(:crumb(world.lice[0].at)) is none }
  loop {
    for _ in 0..steps_per_tick { world.step() }
    if world.lice[0].activity != :eating { break }
    ticks_eating += 1
  }

  // It takes 41 bites to fill one that's as hungry as can be.
  expect world.lice[0].activity != :parched and ticks_eating == 41
}

// A world some time after its crowd has settled, with the crowd's cloth and then the spare one.
fn settled(seed: Int) -> (World, Cloth, Cloth) {
  var world = World.new(seed)
  while world.diary.entries.is_empty() { world.run_for(1) }
  world.run_for(40)
  home = world.diary.entries[0].cloth.id
  (copy world, world.fort.cloths[home], world.fort.cloths[1 - home])
}

test "a quick peek doesn't move a settled crowd, but taking its cloth away does" {
  set_time_limit(2m)
  (start, home, spare) = settled(each(1, 2, 3))
  var peeked = start
  expect peeked.count_under(home) > 40 and peeked.perform(:lift(home.pose.at)) is none
  peeked.run_for(1)
  expect peeked.lice.count(louse => louse.activity.is_curled()) > 10

  var evicted = copy peeked
  _ = peeked.perform(:let_go)
  peeked.run_for(90)
  expect peeked.count_under(home) > 35

  _ = evicted.perform(:move_hand(far_over_fence))
  _ = evicted.perform(:let_go)
  expect evicted.water.held(water.cloth(home.id)) == 0
  evicted.run_for(90)
  expect evicted.count_under(spare) > 35
}

test "soaking the empty cloth and drying the full one tempts the crowd across" {
  set_time_limit(2m)
  (start, home, spare) = settled(each(1, 2, 3))
  var world = start
  _ = world.perform(:drip(spare.pose.at))
  _ = world.perform(:lift(home.pose.at))
  world.run_for(12)
  _ = world.perform(:let_go)
  world.run_for(120)
  expect world.count_under(spare) > 40 and world.count_under(home) < 10
  expect world.diary.entries.map(entry => entry.cloth.id) == [home.id, spare.id]
  expect wording.story(world.diary.entries[1]).starts_with("It took 1 lift and 1 drop, over ")
}

fn World.slide_evenly(edit self, from: Vec2, shift: Vec2, seconds: Size) {
  _ = @perform(:slide(from))
  for k in 1..=seconds * steps_per_second {
    progress = F32(k) / F32(seconds * steps_per_second)
    _ = @perform(:move_hand(from + shift * progress))
    @step()
  }
}

// How many are under a cloth at the end of a slide that takes this long.
fn keeping_up(take world: World, cloth: Cloth, seconds: Size) -> Int {
  world.slide_evenly(cloth.pose.at, vec2(20, 26), seconds)
  world.census().lodgers(cloth.piece())
}

test "more of a crowd keeps up with a cloth that's slid slowly than with one that's snatched" {
  set_time_limit(2m)
  (start, home, _) = settled(each(1, 2, 3))
  expect keeping_up(start, home, 40) > keeping_up(start, home, 1) + 10
}

test "the diary doesn't say that nobody asked a crowd that one long slide has led on twice" {
  set_time_limit(3m)
  (start, home, spare) = settled(3)
  var world = start
  world.put_away(spare.id)
  world.slide_evenly(home.pose.at, (spare.pose.at - home.pose.at) * 1.2, 240)
  world.carry_out([:let_go])
  world.run_for(60)
  expect world.diary.entries.size == 3
  expect wording.story(world.diary.entries[1]).starts_with("It took 1 lift and 1 slide, over ")
  expect wording.story(world.diary.entries[2]).starts_with("It took 1 slide, over ")
}

type Move = slide | lift | carry | let_go | join | drape | crumb | drip
type Moves = List<(Move, u8, u8)> where it.size <= 40

// The places run a little way past the fence on every side.
test "whatever a child does, the water adds up and everything stays on the floor" (moves: Moves) {
  set_time_limit(2m)
  var world = World.new(1), drops = 0
  at_first = world.water.supplied
  for (move, x, y) in moves {
    at = vec2(F32(u8.wrap(Int(x) + 70)) * 0.7, F32(u8.wrap(Int(y) + 120)) * 0.5) - 10
    refusal = world.perform(match move {
      :slide => :slide(at)
      :lift => :lift(at)
      :carry => :move_hand(at)
      :let_go => :let_go
      :join => :join(at)
      :drape => :drape(at)
      :crumb => :crumb(at)
      :drip => :drip(at)
    })

    if move == :drip and refusal is none { drops += 1 }
    for _ in 0..12 { world.step() }
  }

  _ = world.perform(:let_go)
  world.run_for(1)
  expect world.water.supplied == at_first + drops * 250 * water.microliter
  expect world.fort.cloths.all(cloth => pen.contains(cloth.pose.at) and cloth.is_down())
  expect world.lice.all(louse => pen.contains(louse.at))
  for id in 0..water.most_cloths {
    expect world.fort.find(id) is not none or world.water.held(water.cloth(id)) == 0
  }
}

// ## Telling one cloth from another

// With this seed the crowd chooses B, and A is spare.
fn under_b() -> World { settled(14).0 }

fn World.middle_of(self, id: ClothId) -> Vec2 {
  (@fort.find(id) else panic("no cloth has that letter")).pose.at
}

fn World.carry_out(edit self, deeds: [Deed]) {
  for deed in deeds { expect @perform(deed) is none }
}

fn World.put_away(edit self, id: ClothId) {
  @carry_out(putting_away(@middle_of(id)))
  expect @fort.find(id) is none
}

fn World.second_headline(edit self) -> Text {
  for _ in 0..400 {
    if @diary.entries.size < 2 { @run_for(1) }
  }

  plain_headline(@diary.entries[1])
}

const id_a = 0
const id_b = 1
const id_c = 2

test "a scrap that's given the letter of the crowd's cloth is another cloth" {
  set_time_limit(2m)
  var world = under_b()
  first = told(world.diary)[0]
  world.put_away(id_b)
  world.carry_out([:drape(vec2(80, 75))])
  _ = world.second_headline()
  expect first.starts_with("The crowd chose cloth B. ")
  expect told(world.diary)
    == [first, "The crowd moved from the old B to B. It took 1 lift and 1 scrap, over 30 s."]
}

test "a cloth that's put away goes by its plain letter while no other has it" {
  set_time_limit(2m)
  var world = under_b()
  world.put_away(id_b)
  expect world.second_headline() == "The crowd moved from B to A."

  // The entry keeps its words when the letter is given out again.
  before = told(world.diary)
  world.carry_out([:drape(on_b)])
  world.run_for(2)
  expect world.fort.find(id_b) is not none and told(world.diary) == before
}

test "a scrap that's given the spare cloth's letter doesn't make the crowd's cloth old" {
  set_time_limit(2m)
  var world = under_b()
  where_a_lay = world.middle_of(id_a)
  world.put_away(id_a)
  world.put_away(id_b)
  world.carry_out([:drape(where_a_lay)])
  expect world.fort.cloths.map(cloth => cloth.id) == [id_a]
  expect world.second_headline() == "The crowd moved from B to A."
}

test "a crowd that stays under a new scrap in its cloth's place hasn't moved" {
  set_time_limit(2m)
  var world = under_b()
  where_b_lay = world.middle_of(id_b)
  world.put_away(id_b)
  world.carry_out([:drape(where_b_lay)])
  world.run_for(400)
  expect world.diary.entries.size == 1
    and world.diary.counter.effort.words() == "1 lift and 1 scrap"
}

// B has been put away, and C slid over the crowd, which has stayed where it was.
fn under_c() -> World {
  var world = under_b()
  world.carry_out([:drape(vec2(80, 75))])
  world.run_for(1)
  middle = (world.census().crowd else panic("the crowd isn't settled")).middle
  world.put_away(id_b)
  world.carry_out([:slide(world.middle_of(id_c)), :move_hand(middle)])
  world.run_for(1)
  world.carry_out([:let_go])
  world.run_for(89)
  expect world.diary.entries.size == 1
  expect world.diary.counter.effort.words() == "1 lift, 1 slide and 1 scrap"
  world
}

test "a crowd can follow a cloth that took the place of its own" {
  set_time_limit(2m)
  var world = under_c()
  from = world.middle_of(id_c)
  world.slide_evenly(from, vec2(80, 80) - from, 90)
  world.carry_out([:let_go])
  expect world.second_headline() == "The crowd followed cloth C."
  expect wording.story(world.diary.entries[1])
    .starts_with("It took 1 lift, 2 slides and 1 scrap, over ")
}

test "a crowd that shuffles along under a scrap that nobody moved hasn't followed it" {
  set_time_limit(2m)
  var world = under_b()
  expect world.whole_seconds() == 103
  world.carry_out([:drape(vec2(120, 72))])
  world.run_for(4)
  world.put_away(id_b)
  _ = world.second_headline()
  expect world.diary.entries[1].second == 207
  expect told(world.diary)[1]
    == "The crowd shuffled along under cloth C. It took 1 lift and 1 scrap, over 1 min 44 s."
}

test "a crowd moves from the cloth that took the place of its own" {
  set_time_limit(2m)
  var world = under_c()
  world.put_away(id_c)
  expect world.second_headline() == "The crowd moved from C to A."
}

// The counts that the chart's line shows for the cloth that has this letter now.
fn World.charted(self, id: ClothId) -> List<Int> {
  report = Report.of(self, Names(), [])
  shelter = report.shelters.first_where(shelter => shelter.piece.id == id) else return []
  counts_along(report.chart_points(shelter.piece))
}

// The same for each cloth that has been put away, by its serial number.
fn World.dashed(self) -> List<(Int, List<Int>)> {
  report = Report.of(self, Names(), [])
  report.put_away()
    .sorted_by(piece => piece.serial)
    .map(piece => (Int(piece.serial), counts_along(report.chart_points(piece))))
}

test "a scrap's line on the chart shows nobody for the time before it was draped" {
  set_time_limit(2m)
  var world = under_b()
  (spare, gingham) = (world.charted(id_a), world.charted(id_b))
  expect spare.any(count => count > 10) and gingham.any(count => count > 40)

  world.put_away(id_b)
  world.carry_out([:drape(vec2(30, 85))])
  world.run_for(6)
  expect world.charted(id_b)[..gingham.size] == List.filled(gingham.size, 0)
  expect world.charted(id_a)[..spare.size] == spare
}

test "a cloth that's put away keeps its line, which falls to nobody and then scrolls off" {
  set_time_limit(2m)
  var world = under_b()
  gingham = world.charted(id_b)
  expect world.dashed() == []
  world.put_away(id_b)
  world.carry_out([:drape(vec2(80, 75))])
  expect world.dashed() == [(1, gingham)]
  world.run_for(30)
  expect world.dashed() == [(1, gingham + [0])]

  // It was last counted at 102 s, and the chart keeps a hundred counts.
  world.run_for(401 - 133)
  expect world.dashed() == [(1, gingham[gingham.size - 1..] + [0])]
  world.run_for(1)
  expect world.dashed() == []
}

// ## The notebook, against an onlooker who never loses track of a cloth

// A crowd has moved if it goes between any two of these, except from the second to a neighbor.
table Place | x: F32 {
  left      | 41
  between   | 60
  middle    | 80
  right     | 119
}

fn Place.at(self) -> Vec2 { vec2(@x, 50) }

// `swap` puts one cloth away and drapes another, too quickly for any count to be taken between.
// `lead` moves on whatever is still held from an earlier turn, and the crowd goes along.
type Turn =
  | drape(Place)
  | put_away(Place)
  | swap(Place, Place)
  | slide(Place, Place)
  | hold_up(Place)
  | lead(Place)
  | gather(Place)
  | scatter

data Home { letter: ClothId, number: Int, place: Vec2, corners: List<Vec2> }

// The onlooker numbers each cloth as it's draped, and `numbers` has the latest for each letter.
data Onlooker {
  world: World,
  gathering: Place? = Place.right,
  numbers: List<Int> = [1, 2, 0, 0, 0, 0, 0, 0],
  home: Home? = none,
  headlines: List<Text> = [],
  // Whether a cloth has been draped, taken hold of or carried since the last entry, and the same
  // for the time before each entry.
  has_helped: Bool = false,
  helped: List<Bool> = [],
  // For each sample, the number of the cloth that each sheltered woodlouse was under.
  roofs: List<List<Int>> = [],
  // For each sample, the numbers of all the cloths.
  present: List<List<Int>> = [],
}

fn Onlooker.attempt(edit self, deed: Deed) -> ignorable Bool {
  hand = @world.fort.grip?.hand
  is_done = @world.perform(deed) is none
  @has_helped = @has_helped or match deed {
    :move_hand(to) => hand is not none and hand != to
    :let_go => false
    else => is_done
  }

  is_done
}

fn Onlooker.drape(edit self, place: Place) {
  if not @attempt(:drape(place.at())) { return }
  @numbers[@world.fort.cloths[@world.fort.cloths.size - 1].id] = (@numbers.max() else 0) + 1
}

fn Onlooker.put_away(edit self, place: Place) {
  for deed in putting_away(place.at()) { @attempt(deed) }
}

fn Onlooker.take_turn(edit self, turn: Turn) {
  if turn is not :gather(_) | :lead(_) { @attempt(:let_go) }
  match turn {
    :drape(place) => @drape(place)
    :put_away(place) => @put_away(place)
    :swap(gone, place) => {
      @put_away(gone)
      @drape(place)
    }
    :slide(from, to) => {
      @attempt(:slide(from.at()))
      @attempt(:move_hand(to.at()))
    }
    :hold_up(place) => @attempt(:lift(place.at()))
    :lead(place) => {
      @attempt(:move_hand(place.at()))
      @gathering = place
    }
    :gather(place) => @gathering = place
    :scatter => @gathering = none
  }

  @skip_to_next_sample()
  @write_diary()
  @present.push(@world.fort.cloths.map(cloth => @numbers[cloth.id]))
  @roofs.push(@world.lice.filter_map(louse => {
    roof = try @world.fort.cloths.first_where(cloth => cloth.is_down() and cloth.is_over(louse.at))
    @numbers[roof.id]
  }))
}

// The cloths come to rest, and the woodlice are put in their places by hand, which is much quicker
// than waiting for them.
fn Onlooker.skip_to_next_sample(edit self) {
  for _ in 0..steps_per_second { @world.fort.step(step_seconds) }
  for edit louse in @world.lice {
    offset = vec2(F32(louse.id % 9 - 4), F32(louse.id / 9 - 4)) * 2
    louse.at = if @gathering is some(place) { place.at() + offset } else { pen.center + offset * 5 }
    louse.activity = if @gathering is none { :wandering } else { :resting }
  }

  @world.steps += 3 * steps_per_second - 1
  @world.step()
}

fn Onlooker.corners_of(self, letter: ClothId) -> List<Vec2> {
  cloth = @world.fort.find(letter) else panic("no cloth has that letter")
  along = vec2(cloth.pose.angle.cos(), cloth.pose.angle.sin())
  (across, down) =
    (along * cloth.pattern.width / 2, along.perpendicular() * cloth.pattern.height / 2)
  [across + down, across - down, down - across, -across - down].map(arm => cloth.pose.at + arm)
}

fn Onlooker.write_diary(edit self) {
  crowd = @world.census().crowd else return
  letter = crowd.cloth.id
  now = Home { letter, number: @numbers[letter], place: crowd.middle, corners: @corners_of(letter) }
  to = "ABCDEFGH"[now.letter..now.letter + 1]
  if @home is some(home) {
    if (now.place - home.place).length() < 28 {
      lying_there =
        @world.fort.cloths.filter(cloth => cloth.is_down() and cloth.is_over(home.place))
      is_still_there = lying_there.map(cloth => @numbers[cloth.id]).has(home.number)
      if now.number != home.number and not is_still_there {
        @home = Home { ..now, place: home.place }
      }

      return
    }

    from = "ABCDEFGH"[home.letter..home.letter + 1]
    if now.number == home.number {
      was_led = [0, 1, 2, 3].any(k => (now.corners[k] - home.corners[k]).length() > 5)
      @headlines.push(
        "The crowd {if was_led { "followed" } else { "shuffled along under" }} cloth {to}."
      )
    } else if @numbers[home.letter] != home.number and @world.fort.find(home.letter) is not none {
      @headlines.push("The crowd moved from the old {from} to {to}.")
    } else {
      @headlines.push("The crowd moved from {from} to {to}.")
    }
  } else {
    @headlines.push("The crowd chose cloth {to}.")
  }

  @helped.push(@has_helped)
  (@home, @has_helped) = (now, false)
}

// The onlooker's numbers start at 1, and serial numbers at 0.
fn Onlooker.lines_of_the_departed(self) -> List<(Int, List<Int>)> {
  var lines = List<(Int, List<Int>)>()
  for number in 1..=(@numbers.max() else 0) {
    last = @present.find_last_where(numbers => numbers.has(number)) else continue
    if last == @present.size - 1 { continue }
    lines.push(
      (number - 1, @roofs[..last + 2].map(roofs => Int(roofs.count(roof => roof == number))))
    )
  }

  lines
}

fn draw_turn(edit rng: Rng) -> Turn {
  (place, other) = (Place.all[rng.below(4)], Place.all[rng.below(4)])
  match rng.below(12) {
    0 => :drape(place)
    1 => :put_away(place)
    2 | 3 => :swap(place, other)
    4 => :slide(place, other)
    5 => :hold_up(place)
    6 => :scatter
    7 | 8 => :lead(place)
    else => :gather(place)
  }
}

// The turns come from a seed because a mix-up takes several, and generated lists are mostly short.
test "whatever is done with the cloths, the notebook says what an onlooker saw" (seed: Int) {
  set_time_limit(2m)
  var onlooker = Onlooker { world: World.new(1) }, rng = random.new(seed)
  for _ in 0..48 {
    onlooker.take_turn(draw_turn(edit rng))
    expect onlooker.world.diary.entries.map(entry => plain_headline(entry)) == onlooker.headlines
    expect onlooker.world.diary.entries.map(entry => wording.story(entry).contains(", over "))
      == onlooker.helped
    for cloth in onlooker.world.fort.cloths {
      seen =
        onlooker.roofs.map(roofs => Int(roofs.count(roof => roof == onlooker.numbers[cloth.id])))
      expect onlooker.world.charted(cloth.id) == seen
    }

    expect onlooker.world.dashed() == onlooker.lines_of_the_departed()
  }
}
