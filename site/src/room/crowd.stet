// Whether the sleepers have settled into one crowd, and where. The woodlice know nothing of it.
import shading { Vec2, vec2 }
import ./cloth { Cloth, Piece, roof_over }
import ./louse { Louse }

// This one distance is how far the heap reaches, how close to its middle a settled crowd rests, and
// how far a crowd has to go to have moved.
const crowd_radius: F32 = 28
const most_stragglers = 8

pub data Crowd { cloth: Piece, middle: Vec2 }

// A woodlouse that's resting. The heap is all of those that are near their median place.
data Sleeper { at: Vec2, roof: Piece?, is_in_heap: Bool }

// `under` has the count for every cloth.
pub fn settled_crowd(lice: [Louse], cloths: [Cloth], under: Map<Piece, Size>) -> Crowd? {
  // A crowd is never credited to a cloth that none of its sleepers is under.
  claim result is not some(crowd) or any louse in lice {
    louse.activity == :resting and roof_over(louse.at, cloths) == crowd.cloth
  }

  sleepers = find_sleepers(lice, cloths)
  own_cloth = try busiest_over_heap(sleepers, cloths, under)
  middle = middle_of(sleepers, own_cloth)
  gathered = sleepers.count(sleeper => is_near(sleeper.at, middle))
  if gathered * 2 < lice.size or sleepers.size - gathered > most_stragglers { return none }
  Crowd { cloth: own_cloth, middle }
}

pub fn Crowd.has_moved_from(self, place: Vec2) -> Bool { not is_near(@middle, place) }

fn is_near(one: Vec2, other: Vec2) -> Bool { (one - other).length() < crowd_radius }

fn find_sleepers(lice: [Louse], cloths: [Cloth]) -> List<Sleeper> {
  claim every sleeper in result {
    any louse in lice {
      louse.activity == :resting and roof_over(louse.at, cloths) == sleeper.roof
    }
  }

  places = lice.filter(louse => louse.activity == :resting).map(louse => louse.at)
  median = median_place(places) else return []
  places.map(at => Sleeper { at, roof: roof_over(at, cloths), is_in_heap: is_near(at, median) })
}

// It takes no notice of the cloths, and unlike an average, a few stragglers can't drag it out of
// the heap.
fn median_place(places: [Vec2]) -> Vec2? {
  vec2(try median_of(places.map(at => at.x)), try median_of(places.map(at => at.y)))
}

fn median_of(numbers: [F32]) -> F32? {
  numbers.sorted_by(number => number.ordered_bits()).get(numbers.size / 2)
}

fn busiest_over_heap(sleepers: [Sleeper], cloths: [Cloth], under: Map<Piece, Size>) -> Piece? {
  claim result is not some(piece) or any sleeper in sleepers { sleeper.roof == piece }

  cloths
    .map(cloth => cloth.piece())
    .filter(piece => sleepers.any(sleeper => sleeper.is_in_heap and sleeper.roof == piece))
    .max_by(piece => under[piece])
}

// All who sleep under the crowd's own cloth count, and so does the heap under any other.
fn middle_of(sleepers: [Sleeper], own_cloth: Piece) -> Vec2 {
  members = sleepers.filter(sleeper => {
    sleeper.roof is some(roof) and (roof == own_cloth or sleeper.is_in_heap)
  })

  var middle = Vec2.zero()
  for member in members { middle += member.at / F32(members.size) }
  middle
}
