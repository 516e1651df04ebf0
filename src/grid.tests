fn district_of(key: Char) -> District {
  District.all.first_where(district => district.key == key) else panic("no district has that key")
}

fn grid_of(keys: Str) -> Grid {
  var grid = Grid.new()
  for key in keys.chars { grid.close(district_of(key)) }
  grid
}

fn lit_keys(grid: Grid) -> Text { grid.lit.map(district => "{district.key}").join("") }

// Closes the switches in `keys`, opens one, and returns the keys of those that are still lit.
fn lit_after_opening(keys: Str, opened: Char) -> Text {
  var grid = grid_of(keys)
  grid.open(district_of(opened))
  lit_keys(grid)
}

test lit_after_opening {
  "abc", 'c'      => "ab"
  "abce", 'b'     => "ae"
  "abc", 'k'      => "abc"
  "abc", 'a'      => ""
  // Power goes the long way round, through districts that were connected later.
  "abcgeijk", 'b' => "acgeijk"
  // A ring of closed lines can't keep itself alight.
  "abcgf", 'a'    => ""
}

test "at first, power reaches only the district beside the mill" {
  expect District.all.filter(district => Grid.new().reaches(district)) == [:alder_quay]
}

test "power can be led to every district" {
  expect grid_of("abcedfghijk").lit.size == District.all.size
}

fn lit_after_felling(keys: Str, lines: [Line]) -> Text {
  var grid = grid_of(keys)
  for line in lines { grid.fell(line) }
  lit_keys(grid)
}

test lit_after_felling {
  "abc", [:b_c]         => "ab"
  "abce", [:a_b]        => "ae"
  "abc", [:j_k]         => "abc"
  // A loop survives one fallen line, but not two.
  "abcgf", [:b_f]       => "abcgf"
  "abcgf", [:b_f, :b_c] => "ab"
  "abcgf", [:a_b]       => "a"
}

test "a fallen line carries nothing until it's mended, and that lights nothing" {
  var grid = grid_of("ab")
  grid.fell(:a_b)
  expect not grid.reaches(:bellfoot)
  grid.mend(:a_b)
  expect grid.reaches(:bellfoot) and lit_keys(grid) == "a"
}

test "an opening finds no other path across a fallen line" {
  var grid = grid_of("abcgf")
  grid.fell(:b_f)
  grid.open(:cockle_bay)
  expect lit_keys(grid) == "ab"
}
