// All the cloths on the floor, and the shelter that they give.
import ../rules/patches
import ../rules/water { ClothId }
import ./cloth { Cloth, Pattern, Pose }
import ./pen

// How many layers of cloth lie on a patch, and which is the lowest if there are any.
pub data Cover { layers: Size = 0, lowest: ClothId = 0 }

pub type Covers = List<Cover> where it.size == patches.count

// The cloths are in order from the floor up.
pub type Fort { pub readonly cloths: List<Cloth> = [] }

pub fn Fort.new() -> Fort { Fort {} }

pub fn Fort.find(self, id: ClothId) -> read Cloth? { @cloths.first_where(cloth => cloth.id == id) }

// Lets a new cloth fall from the height `lift`. Returns false if they're all in use.
pub fn Fort.drape(edit self, pattern: Pattern, pose: Pose, lift: F32 = 1) -> Bool {
  for id in 0..water.most_cloths {
    if @find(id) is not none { continue }
    var cloth = Cloth { ..Cloth.new(id, pattern, pose), lift }
    cloth.keep_inside()
    @cloths.push(cloth)
    return true
  }

  false
}

pub fn Fort.step(edit self, seconds: F32) {
  for edit cloth in @cloths { cloth.step(false, seconds) }
}

pub fn Fort.covers(self) -> Covers {
  var covers: Covers = List.filled(patches.count, Cover {})
  for cloth in reverse @cloths {
    if not cloth.is_down() { continue }
    pen.each_patch(cloth.pose.at - cloth.extent(), cloth.pose.at + cloth.extent(), patch => {
      if cloth.is_over(pen.middle_of(patch)) {
        covers[patch] = Cover { layers: covers[patch].layers + 1, lowest: cloth.id }
      }
    })
  }

  covers
}

// The share of the light that gets through.
pub table sheerness(layers: Size) -> F32 {
  0    => 1
  1    => 0.08
  else => 0.01
}
