// What a watched woodlouse's card says of him.
import ../room/louse { Louse }
import ../rules/mind
import ../rules/water { Water }

const names = """
  Pip Tuck Moss Bramble Nib Clove Dot Marmalade Fig Wick Sorrel Mite Pebble Burr Domino Thimble
  Rook Tot Hazel Sprig Cobble Juniper Teasel Smidge Acorn Bobbin Cress Dimple Ember Fleck Gorse
  Clementine Hob Inkle Jot Iota Lichen Mallow Pepper Nettle Olive Minnow Parsley Quill Rush Sedge
  Tansy Wisp Umber Vetch Willow Yarrow Barley Titch Chive Satsuma Dock Elder Fennel Speck Gravel
  Heather Freckle Ivy Kale Dab Loam Myrtle Nutmeg Oat Peat Crumpet
  """

pub data Card { name: Text, doing: Text, water_percent: Int, hunger_percent: Int }

pub fn Card.of(louse: Louse, supply: Water) -> Card {
  needs = louse.needs(supply)
  Card {
    name: names.words().list()[louse.id],
    doing: doing(louse),
    water_percent: needs.water * 100 / mind.full_body,
    hunger_percent: needs.hunger * 100 / mind.hungry_at,
  }
}

fn doing(louse: Louse) -> Text {
  match louse.activity {
    :wandering => "is wandering"
    :resting if louse.touching == 0 => "is resting alone"
    :resting => "is resting against {louse.touching.with_noun("other", "others")}"
    :leaving(_) => "is moving on"
    :foraging => "is looking for a crumb"
    :eating => "is eating"
    :seeking_water => "is looking for water"
    :drinking => "is drinking"
    :startled(_) => "has curled up in fright"
    :parched => "has dried out, and needs a drip"
  }
}
