// The switches and the lines, and where the power gets to.
//
// Each district has one switch, and a line is closed while the switches at both of its ends are. A
// switch can't close, or stay closed, without power. So the closed districts are the lit ones. A
// line that has fallen carries nothing.
import ./city { District, Line, Plant, total_households }

spec fn have_whole_line(a: District, b: District, fallen: [Line]) -> Bool {
  any line: Line { line.joins(a, b) and not fallen.has(line) }
}

// Power gets to a district straight from the mill, or along a whole line from one of the `sources`.
pub spec fn is_fed_by(sources: [District], district: District, fallen: [Line]) -> Bool {
  district == Plant.old_mill.district
    or any source in sources { have_whole_line(source, district, fallen) }
}

// Each district is fed by those before it, so following the lines back always ends at the mill.
spec fn leads_back_to_mill(order: [District], fallen: [Line]) -> Bool {
  every i in 0..order.size {
    order[i] == Plant.old_mill.district
      or any j in 0..i { have_whole_line(order[j], order[i], fallen) }
  }
}

pub type Grid {
  // In the order they were connected, with the most recent last.
  pub readonly lit: List<District> = [],
  // The same districts, in an order in which power can flow through them. The two differ once a
  // district has lost its first feed, and lives on one that was connected after it.
  pub readonly flow: List<District> = [],
  pub readonly fallen: List<Line> = [],
}
  claim every district: District { @lit.has(district) == @flow.has(district) }
  claim leads_back_to_mill(@flow, @fallen)
  claim every district: District { @lit.count(each => each == district) <= 1 }
  claim @lit.size <= District.all.size
  claim @lit.sum(district => district.households) <= total_households

pub fn Grid.new() -> Grid { Grid {} }

pub fn Grid.is_lit(self, district: District) -> Bool { @lit.has(district) }

// How many of this line's two ends are lit.
pub fn Grid.lit_ends(self, line: Line) -> Int { [line.from, line.to].count(end => @is_lit(end)) }

// Whether there's power at this district's switch.
pub fn Grid.reaches(self, district: District) -> Bool {
  claim result == is_fed_by(@lit, district, @fallen)

  can_feed(@lit, district, @fallen)
}

// Whether a fallen line is all that keeps power from this district's switch.
pub fn Grid.is_severed(self, district: District) -> Bool {
  claim result == (is_fed_by(@lit, district, []) and not is_fed_by(@lit, district, @fallen))

  can_feed(@lit, district, fallen: []) and not @reaches(district)
}

pub fn Grid.close(edit self, district: District) {
  require @reaches(district) and not @is_lit(district)
  claim @lit == old @lit + [district]

  @lit.push(district)
  @flow.push(district)
  proof fits_in_the_city(@lit)
}

// Any opened district is dark, the rest keep their order, and each that can still be fed is lit.
pub spec fn Grid.is_what_remains_of(self, before: Grid, opened: District?) -> Bool {
  not (opened is some(district) and @lit.has(district))
    and @lit == before.lit.filter(each => @flow.has(each))
    and every other in before.lit {
      if opened != other and is_fed_by(@lit, other, @fallen) { @lit.has(other) }
    }
}

// A trip and then a strike leave just what they would if they came together.
pub proof fn losses_add_up(first: Grid, second: Grid, third: Grid, opened: District?) {
  require second.is_what_remains_of(first, opened)
    and third.is_what_remains_of(second, opened: none)
  require every line in second.fallen { third.fallen.has(line) }
  claim third.is_what_remains_of(first, opened)

  prove every each in third.lit { second.lit.has(each) }
  prove every each in first.lit {
    if is_fed_by(third.lit, each, third.fallen) { is_fed_by(second.lit, each, second.fallen) }
  }

  filters_nest(first.lit, second.flow, third.flow)
}

proof fn filters_nest(districts: [District], wide: [District], narrow: [District]) {
  require every each in narrow { wide.has(each) }
  claim districts.filter(each => wide.has(each)).filter(each => narrow.has(each))
    == districts.filter(each => narrow.has(each))

  if not districts.is_empty() { filters_nest(districts[..districts.size - 1], wide, narrow) }
}

pub spec fn Grid.is_after_opening(self, before: Grid, opened: District) -> Bool {
  @fallen == before.fallen and @is_what_remains_of(before, opened)
}

// Darkens this district, and any others that have no other path to the mill.
pub fn Grid.open(edit self, district: District) {
  claim @is_after_opening(old self, district)

  @flow = trace_from_mill(@lit.filter(each => each != district), @fallen)
  @lit.retain(each => @flow.has(each))
}

// Brings a line down, and darkens any districts that have no other path to the mill.
pub fn Grid.fell(edit self, line: Line) {
  claim @fallen == old @fallen + [line] and @is_what_remains_of(old self, opened: none)

  @fallen.push(line)
  @flow = trace_from_mill(@lit, @fallen)
  @lit.retain(each => @flow.has(each))
}

pub fn Grid.mend(edit self, line: Line) {
  claim @fallen == (old @fallen).filter(each => each != line) and @lit == old @lit

  @fallen.retain(each => each != line)
}

fn can_feed(sources: [District], district: District, fallen: [Line]) -> Bool {
  district == Plant.old_mill.district
    or sources.any(
      source => Line.all.any(line => line.joins(source, district) and not fallen.has(line))
    )
}

// Returns those of the `closed` districts that power gets to, in the order that it does.
fn trace_from_mill(closed: [District], fallen: [Line]) -> List<District> {
  claim terminates
  claim leads_back_to_mill(result, fallen)
  claim every district in result { closed.has(district) }
  claim every district in closed {
    if is_fed_by(result, district, fallen) { result.has(district) }
  }

  var fed = List<District>()
  loop {
    decreases closed.count(each => not fed.has(each))

    next =
      closed.first_where(each => not fed.has(each) and can_feed(fed, each, fallen)) else return fed
    fed.push(next)
  }
}

proof fn fits_in_the_city(districts: [District]) {
  require every district: District { districts.count(each => each == district) <= 1 }
  claim districts.size <= District.all.size
  claim districts.sum(district => district.households) <= total_households

  pigeonhole(districts, each => each, District.all)
  adds_up_by_district(districts)
  sum_le(
    District.all,
    district => districts.count(each => each == district) * district.households,
    district => district.households,
  )
}

proof fn adds_up_by_district(districts: [District]) {
  claim districts.sum(district => district.households)
    == District.all.sum(district => districts.count(each => each == district) * district.households)

  if not districts.is_empty() { adds_up_by_district(districts[..districts.size - 1]) }
}
