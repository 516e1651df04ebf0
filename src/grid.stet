// The switches, and where the power gets to.
//
// Each district has one switch, and a line is closed while the switches at both of its ends are. A
// switch can't close, or stay closed, without power. So the closed districts are the lit ones.
import ./city { District, Plant, have_line, total_households }

// Power gets to a district straight from the mill, or along a line from one of the `sources`.
pub spec fn is_fed_by(sources: [District], district: District) -> Bool {
  district == Plant.old_mill.district or any source in sources { have_line(source, district) }
}

// Each district is fed by those before it, so following the lines back always ends at the mill.
spec fn leads_back_to_mill(order: [District]) -> Bool {
  every i in 0..order.size {
    order[i] == Plant.old_mill.district or any j in 0..i { have_line(order[j], order[i]) }
  }
}

pub type Grid {
  // In the order they were connected, with the most recent last.
  pub readonly lit: List<District> = [],
  // The same districts, in an order in which power can flow through them. The two differ once a
  // district has lost its first feed, and lives on one that was connected after it.
  pub readonly flow: List<District> = [],
}
  claim every district: District { @lit.has(district) == @flow.has(district) }
  claim leads_back_to_mill(@flow)
  claim every district: District { @lit.count(each => each == district) <= 1 }
  claim @lit.size <= District.all.size
  claim @lit.sum(district => district.households) <= total_households

pub fn Grid.new() -> Grid { Grid {} }

pub fn Grid.is_lit(self, district: District) -> Bool { @lit.has(district) }

// Whether there's power at this district's switch.
pub fn Grid.reaches(self, district: District) -> Bool {
  claim result == is_fed_by(@lit, district)

  can_feed(@lit, district)
}

pub fn Grid.close(edit self, district: District) {
  require @reaches(district) and not @is_lit(district)
  claim @lit == old @lit + [district]

  @lit.push(district)
  @flow.push(district)
  proof fits_in_the_city(@lit)
}

// The opened district is dark, the rest keep their order, and each that can still be fed is lit.
pub spec fn Grid.is_after_opening(self, before: Grid, opened: District) -> Bool {
  not @lit.has(opened)
    and @lit == before.lit.filter(each => @flow.has(each))
    and every other in before.lit {
      if other != opened and is_fed_by(@lit, other) { @lit.has(other) }
    }
}

// Darkens this district, and any others that have no other path to the mill.
pub fn Grid.open(edit self, district: District) {
  claim @is_after_opening(old self, district)

  @flow = trace_from_mill(@lit.filter(each => each != district))
  @lit.retain(each => @flow.has(each))
}

fn can_feed(sources: [District], district: District) -> Bool {
  district == Plant.old_mill.district or sources.any(source => have_line(source, district))
}

// Returns those of the `closed` districts that power gets to, in the order that it does.
fn trace_from_mill(closed: [District]) -> List<District> {
  claim terminates
  claim leads_back_to_mill(result)
  claim every district in result { closed.has(district) }
  claim every district in closed {
    if is_fed_by(result, district) { result.has(district) }
  }

  var fed = List<District>()
  loop {
    decreases closed.count(each => not fed.has(each))

    next = closed.first_where(each => not fed.has(each) and can_feed(fed, each)) else return fed
    fed.push(next)
  }
}

proof fn fits_in_the_city(districts: [District]) {
  require every district: District { districts.count(each => each == district) <= 1 }
  claim districts.size <= District.all.size
  claim districts.sum(district => district.households) <= total_households

  pigeonhole(districts, each => each, District.all)
  adds_up_by_district(districts)
  sum_le(
    District.all,
    district => districts.count(each => each == district) * district.households,
    district => district.households,
  )
}

proof fn adds_up_by_district(districts: [District]) {
  claim districts.sum(district => district.households)
    == District.all.sum(district => districts.count(each => each == district) * district.households)

  if not districts.is_empty() { adds_up_by_district(districts[..districts.size - 1]) }
}
