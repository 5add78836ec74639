// The measuring of a try that's running: how long its cloths are held, how far they're shifted, and
// how many are put away.
import shading { Vec2 }
import ../room/effort { Effort }
import ../room/fort { Fort }
import ../room/tries { Outcome, Try }
import ../world

const body_length: F32 = 5

// Nothing is rounded until it's read. For the hold that's going on, `origin` is where the held spot
// on the cloth began, and `hold_shift` the farthest that it has been from there.
pub type Meter {
  origin: Vec2?,
  hold_shift: F32 = 0,
  earlier_shifts: F32 = 0,
  steps_held: Size = 0,
  cloths_put_away: Size = 0,
}

// A hold that began before the try is measured from here.
pub fn Meter.new(fort: Fort) -> Meter { Meter { origin: fort.held_spot() } }

// She has let go or taken hold, and left the fort like this. Either ends any earlier hold.
pub fn Meter.change_hold(edit self, fort: Fort, cloths_put_away: Size) {
  @cloths_put_away += cloths_put_away
  if cloths_put_away == 0 { @earlier_shifts += @hold_shift }
  (@origin, @hold_shift) = (fort.held_spot(), 0)
}

// A step has passed, and left the fort like this.
pub fn Meter.step(edit self, fort: Fort) {
  spot = fort.held_spot() else return
  distance = (spot - (@origin else panic("a hold has no beginning"))).length()
  if distance > @hold_shift { @hold_shift = distance }
  @steps_held += 1
}

pub fn Meter.reading(self, effort: Effort, outcome: Outcome) -> Try {
  lengths = ((@earlier_shifts + @hold_shift) / body_length).round()
  Try {
    effort,
    seconds_held: (@steps_held + world.steps_per_second / 2) / world.steps_per_second,
    lengths_shifted: lengths.to_int() else panic("the cloth has been nowhere"),
    cloths_put_away: @cloths_put_away,
    outcome,
  }
}

// ## For the claims

// The hold's shift hasn't shrunk, and has only grown to a distance that the held spot has reached.
pub spec fn Meter.follows_from(self, was: Meter, held_spot: Vec2?) -> Bool {
  identical(self, Meter { ..was, hold_shift: @hold_shift, steps_held: @steps_held })
    and (identical(@hold_shift, was.hold_shift)
      or (@hold_shift > was.hold_shift
        and held_spot is some(spot)
        and was.origin is some(from)
        and identical(@hold_shift, (spot - from).length())))
}
