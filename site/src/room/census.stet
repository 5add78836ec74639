// A count of who is under which cloth. The woodlice know nothing of it.
import shading { Vec2, vec2 }
import ./cloth { Cloth, Piece }
import ./louse { Louse }

// A settled crowd has half of all the woodlice resting within this distance of its middle, and only
// a few resting anywhere else.
pub const crowd_radius: F32 = 28
const most_stragglers = 8

pub data Crowd { cloth: Piece, middle: Vec2 }

// `under` has every cloth, even an empty one. A woodlouse under several is counted under the
// lowest.
pub data Census { under: Map<Piece, Size>, outside: Size, crowd: Crowd? }

// Nobody was under a cloth that hadn't been draped yet.
pub fn Census.lodgers(self, piece: Piece) -> Size { @under.get(piece) else 0 }

pub fn Census.of(lice: [Louse], cloths: [Cloth]) -> Census {
  claim every piece: Piece {
    result.lodgers(piece) == lice.count(louse => roof_over(louse, cloths) == piece)
  }

  var under = Map<Piece, Size>(), outside: Size = 0
  for cloth in cloths { under[cloth.piece()] = 0 }
  for louse in lice {
    if roof_over(louse, cloths) is some(piece) {
      under.get_or_insert(piece, 0) += 1
    } else {
      outside += 1
    }
  }

  Census { under, outside, crowd: settled_crowd(lice, cloths, under) }
}

fn roof_over(louse: Louse, cloths: [Cloth]) -> Piece? {
  // A woodlouse is only ever credited to a piece that lies over it, and always if there's one.
  claim if result is some(piece) {
    any cloth in cloths { cloth.piece() == piece and cloth.lies_over(louse.at) }
  } else {
    every cloth in cloths { not cloth.lies_over(louse.at) }
  }

  cloths.first_where(cloth => cloth.lies_over(louse.at))?.piece()
}

fn settled_crowd(lice: [Louse], cloths: [Cloth], under: Map<Piece, Size>) -> Crowd? {
  // A crowd is never credited to a cloth that none of its sleepers is under.
  claim result is not some(crowd) or any louse in lice {
    louse.activity == :resting and roof_over(louse, cloths) == crowd.cloth
  }

  resting = lice.filter(louse => louse.activity == :resting)
  heart = try median_place(resting)
  roofs =
    resting.filter(louse => is_near(louse, heart)).filter_map(louse => roof_over(louse, cloths))
  busiest = try cloths
    .map(cloth => cloth.piece())
    .filter(piece => roofs.has(piece))
    .max_by(piece => under[piece])

  prove roofs.has(busiest)
  prove any louse in resting { roof_over(louse, cloths) == busiest }

  // All who sleep under the crowd's own cloth count, and so does the heap under any other.
  lodgers = resting.filter(louse => {
    roof_over(louse, cloths) is some(roof) and (roof == busiest or is_near(louse, heart))
  })

  var middle = Vec2.zero()
  for louse in lodgers { middle += louse.at / F32(lodgers.size) }
  gathered = resting.count(louse => is_near(louse, middle))
  if gathered * 2 < lice.size or resting.size - gathered > most_stragglers { return none }
  Crowd { cloth: busiest, middle }
}

// The heap is the sleepers that are near this place. It takes no notice of the cloths, and unlike
// an average, a few stragglers can't drag it out of the heap.
fn median_place(lice: [Louse]) -> Vec2? {
  vec2(try median(lice.map(louse => louse.at.x)), try median(lice.map(louse => louse.at.y)))
}

fn median(numbers: [F32]) -> F32? {
  numbers.sorted_by(number => number.ordered_bits()).get(numbers.size / 2)
}

fn is_near(louse: Louse, place: Vec2) -> Bool { (louse.at - place).length() < crowd_radius }
