fn district_of(key: Char) -> District {
  District.all.first_where(district => district.key == key) else panic("no district has that key")
}

fn grid_of(keys: Str) -> Grid {
  var grid = Grid.new()
  for key in keys.chars { grid.close(district_of(key)) }
  grid
}

// Closes the switches in `keys`, opens one, and returns the keys of those that are still lit.
fn lit_after_opening(keys: Str, opened: Char) -> Text {
  var grid = grid_of(keys)
  grid.open(district_of(opened))
  grid.lit.map(district => "{district.key}").join("")
}

test lit_after_opening {
  "abc", 'c'      => "ab"
  "abce", 'b'     => "ae"
  "abc", 'k'      => "abc"
  "abc", 'a'      => ""
  // Power goes the long way round, through districts that were connected later.
  "abcgeijk", 'b' => "acgeijk"
  // A ring of closed lines can't keep itself alight.
  "abcgf", 'a'    => ""
}

test "at first, power reaches only the district beside the mill" {
  expect District.all.filter(district => Grid.new().reaches(district)) == [:alder_quay]
}

test "power can be led to every district" {
  expect grid_of("abcedfghijk").lit.size == District.all.size
}
