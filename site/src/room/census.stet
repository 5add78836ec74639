// A count of who is under which cloth. The woodlice know nothing of it.
import ./cloth { Cloth, Piece, roof_over }
import ./crowd { Crowd, settled_crowd }
import ./louse { Louse }

// `under` has every cloth, even an empty one. A woodlouse under several is counted under the
// lowest.
pub data Census { under: Map<Piece, Size>, outside: Size, crowd: Crowd? }

// Nobody was under a cloth that hadn't been draped yet.
pub fn Census.lodgers(self, piece: Piece) -> Size { @under.get(piece) else 0 }

pub fn Census.of(lice: [Louse], cloths: [Cloth]) -> Census {
  claim every piece: Piece {
    result.lodgers(piece) == lice.count(louse => roof_over(louse.at, cloths) == piece)
  }

  var under = Map<Piece, Size>(), outside: Size = 0
  for cloth in cloths { under[cloth.piece()] = 0 }
  for louse in lice {
    if roof_over(louse.at, cloths) is some(piece) {
      under.get_or_insert(piece, 0) += 1
    } else {
      outside += 1
    }
  }

  Census { under, outside, crowd: settled_crowd(lice, cloths, under) }
}
