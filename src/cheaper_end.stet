// Which end of a live line costs the player less to open, so that the crew can get to it.
import ./city { District, Line }
import ./night { Night }

// The end whose opening stops fewer generators, or else darkens fewer homes, or else has the
// earlier letter.
pub fn end_to_open(line: Line, night: Night) -> District {
  claim result == line.from or result == line.to
  claim every end in [line.from, line.to] {
    (named, other) = (left_after_opening(night, result), left_after_opening(night, end))
    named.generators >= other.generators
      and (named.generators > other.generators or named.homes >= other.homes)
      and (named != other or result.key <= end.key)
  }

  // Opening Alder Quay would black out the city.
  claim if night.grid.lit_ends(line) == 2 { result is not :alder_quay }

  (from, to) = (left_after_opening(night, line.from), left_after_opening(night, line.to))

  // A tie goes to `from`, which city.stet claims has the earlier letter on every line.
  if (to.generators, to.homes) > (from.generators, from.homes) { line.to } else { line.from }
}

// The generators that are running or warming up, and the homes that are lit.
data Remains { generators: Int, homes: Int }

fn left_after_opening(night: Night, district: District) -> Remains {
  // The mill never stops, and every lit district depends on Alder Quay.
  claim result.generators >= 1
  claim if district is :alder_quay { result.generators == 1 and result.homes == 0 }
  claim if district is not :alder_quay and night.grid.is_lit(district) { result.homes > 0 }

  var next = copy night
  next.open_switch(district)
  prove if not night.grid.lit.is_empty() { night.grid.flow[0] is :alder_quay }
  prove if not next.grid.lit.is_empty() { next.grid.flow[0] is :alder_quay }
  Remains {
    generators: next.generators.count(each => each.state is not :off),
    homes: next.lit_households(),
  }
}
