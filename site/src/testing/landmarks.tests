// The cloths and places that the tests have in common.
import shading { Vec2, vec2 }
import ../room/cloth { Piece }
import ../room/deeds { Deed }

// The twins, and then the first scrap, if it's draped once B has been put away.
pub const piece_a = Piece { id: 0, serial: 0 }
pub const piece_b = Piece { id: 1, serial: 1 }
pub const new_b = Piece { id: 1, serial: 2 }

// The twins' middles, where every room begins with them.
pub const on_a = vec2(41, 50)
pub const on_b = vec2(119, 50)

// Only the nearer of these is sure to be in a window.
pub const just_over_fence = vec2(163, 50)
pub const far_over_fence = vec2(200, 50)

// The deeds that carry off the cloth that's there, in no time at all.
pub fn putting_away(at: Vec2) -> List<Deed> { [:lift(at), :move_hand(far_over_fence), :let_go] }
