// One try at moving the crowd, as the notebook prints it, and which tries earn a star.
import ./effort { Effort }
import ./wording

// The seconds run from the entry's start.
pub type Outcome = going | moved(seconds: Int) | not_moved(seconds: Int)

// The measures are already rounded, so tries are compared by just what's printed.
pub data Try {
  effort: Effort,
  seconds_held: Int = 0,
  lengths_shifted: Int = 0,
  cloths_put_away: Int = 0,
  outcome: Outcome,
}

// Such as "1 lift, held 20 s. Moved in 1 min 40 s."
pub fn Try.words(self) -> Text {
  var parts: List<Text> = [@effort.words()]
  if @seconds_held > 0 { parts.push("held {wording.minutes(@seconds_held)}") }
  if @lengths_shifted > 0 {
    parts.push("shifted {@lengths_shifted.with_noun("body length", "body lengths")}")
  }

  if @cloths_put_away > 0 {
    parts.push("{@cloths_put_away.with_noun("cloth", "cloths")} put away")
  }

  ending = match @outcome {
    :going => "Still going."
    :moved(seconds) => "Moved in {wording.minutes(seconds)}."
    :not_moved(seconds) => "Not moved after {wording.minutes(seconds)}."
  }

  "{parts.join(", ")}. {ending}"
}

// ## Stars

// How often each tool was used.
fn Try.uses(self) -> [Size; 6] {
  [@effort.lifts, @effort.slides, @effort.buttons, @effort.scraps, @effort.crumbs, @effort.drops]
}

fn Try.competes_with(self, other: Try) -> Bool {
  @outcome is :moved(_)
    and other.outcome is :moved(_)
    and @uses().map(count => count > 0) == other.uses().map(count => count > 0)
}

fn Try.cost(self) -> (Int, Int, Int, Int) {
  (@uses().sum(), @cloths_put_away, @lengths_shifted, @seconds_held)
}

// Whether the try at `k` is the least of those that moved the crowd with its set of tools.
pub fn has_star(tries: [Try], k: Size) -> Bool {
  require k < tries.size
  claim result
    == (tries[k].outcome is :moved(_) and every j, other in tries {
      not is_rival(other, tries[k])
        or is_less(tries[k], other)
        or (j >= k and not is_less(other, tries[k]))
    })

  if tries[k].outcome is not :moved(_) { return false }
  for j, other in tries {
    if other.competes_with(tries[k]) and (other.cost(), j) < (tries[k].cost(), k) { return false }
  }

  true
}

// It moved the crowd with the same set of tools.
spec fn is_rival(other: Try, of: Try) -> Bool {
  (a, b) = (other.effort, of.effort)
  other.outcome is :moved(_)
    and (a.lifts == 0) == (b.lifts == 0)
    and (a.slides == 0) == (b.slides == 0)
    and (a.buttons == 0) == (b.buttons == 0)
    and (a.scraps == 0) == (b.scraps == 0)
    and (a.crumbs == 0) == (b.crumbs == 0)
    and (a.drops == 0) == (b.drops == 0)
}

spec fn deeds_in(effort: Effort) -> Int {
  effort.lifts + effort.slides + effort.buttons + effort.scraps + effort.crumbs + effort.drops
}

spec fn is_less(a: Try, b: Try) -> Bool {
  if deeds_in(a.effort) != deeds_in(b.effort) { return deeds_in(a.effort) < deeds_in(b.effort) }
  if a.cloths_put_away != b.cloths_put_away { return a.cloths_put_away < b.cloths_put_away }
  if a.lengths_shifted != b.lengths_shifted { return a.lengths_shifted < b.lengths_shifted }
  a.seconds_held < b.seconds_held
}

pub proof fn no_set_of_tools_has_two_stars(tries: [Try], j: Size, k: Size) {
  require j < k < tries.size
  claim not (has_star(tries, j) and has_star(tries, k) and is_rival(tries[j], tries[k]))
}
