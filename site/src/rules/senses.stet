// All that a woodlouse can know about the room: the patch under it, the patches under the tips of
// its two antennae, and who is touching it.
import ./patches { Column, Patch, Row }

pub type Percent = Int where 0 <= it <= 100

// What one patch of floor is like. `scent` is the smell of food, which is 100 on a crumb.
pub data Spot { dark: Percent = 0, damp: Percent = 0, scent: Percent = 0, is_wet: Bool = false }

pub type Spots = List<Spot> where it.size == patches.count

// An antenna reaches this many patches from the middle of the body, which is about one body length.
pub const reach = 2

pub type Stretch = Int where -reach <= it <= reach
pub data Antenna { across: Stretch, down: Stretch }

// `was_dark` is the darkness that its eyes are used to.
pub data Stance { column: Column, row: Row, left: Antenna, right: Antenna, was_dark: Percent = 0 }

// `touching` counts the neighbors against its sides, and `glare` is how much lighter it has just
// become.
pub data Senses { here: Spot, left: Spot, right: Spot, touching: Size, glare: Percent = 0 }

pub fn sense(spots: Spots, stance: Stance, touching: Size) -> Senses {
  claim result.here == spots[patches.at(stance.column, stance.row)]
  claim result.touching == touching

  here = spots[patches.at(stance.column, stance.row)]
  Senses {
    here,
    left: spots[stance.patch_under(stance.left)],
    right: spots[stance.patch_under(stance.right)],
    touching,
    glare: max(stance.was_dark - here.dark, 0),
  }
}

fn Stance.patch_under(self, antenna: Antenna) -> Patch {
  patches.at(
    (@column + antenna.across).clamp(0, patches.columns - 1),
    (@row + antenna.down).clamp(0, patches.rows - 1),
  )
}

// The limit of two patches is written out so that longer antennae would break the claims.
pub spec fn are_alike_near(one: Spots, other: Spots, column: Column, row: Row) -> Bool {
  every patch in 0..patches.count {
    (patches.column_of(patch) - column).abs() > 2
      or (patches.row_of(patch) - row).abs() > 2
      or one[patch] == other[patch]
  }
}

// Two floors that are alike near a woodlouse feel the same to it, whatever shelters lie farther
// off.
pub proof fn nothing_is_sensed_from_afar(one: Spots, other: Spots, stance: Stance, touching: Size) {
  require are_alike_near(one, other, stance.column, stance.row)
  claim sense(one, stance, touching) == sense(other, stance, touching)
}
