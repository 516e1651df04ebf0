import ./helpers/keyboard { after_moves, gasworks_started, row_of, up }
import ./helpers/nights { night_with, run_for }

fn map_after(districts: [District], minutes: Int = 0) -> List<Text> {
  var night = night_with(districts), frame = Frame.new((80, 16))
  _ = run_for(edit night, minutes)
  draw(edit frame, night, :old_mill)
  frame.text().lines().map(line => "{line}")
}

fn are_adjacent(a: Tile, b: Tile) -> Bool {
  (a.column - b.column).abs() + (a.row - b.row).abs() == 1
}

test "every line joins two tiles that are next to each other" {
  expect Line.all.all(line => are_adjacent(district_tile(line.from), district_tile(line.to)))
  expect Plant.all.all(plant => are_adjacent(plant_tile(plant), district_tile(plant.district)))
}

test "each tile has a place of its own, and its picture fits" {
  tiles = District.all.map(each => district_tile(each)) + Plant.all.map(each => plant_tile(each))
  expect Set.of(tiles.map(tile => (tile.column, tile.row))).size == tiles.size
  expect tiles.all(tile => tile.picture.all(line => line.char_count() == tile_width))
}

test "windows light up, and lines show how far the power has got" {
  rows = map_after([:alder_quay])
  expect rows[3].contains(" ▪▪ ▄▄▄ ▪▪       ▐·▌▄▄ ···· ")
  expect rows[4] == "  1 Old Mill  •━━━a Alder Quay────b Bellfoot  ┄┄┄┄c Cockle Bay┄┄┄┄3 Tide Race"
  expect rows[5].words().list().join(" ") == "············ surge 400 › 1,100 kW 1,400 kW +5,000 kW"
}

test "a plant is marked as ready once power reaches it" {
  expect not map_after([:alder_quay, :eelmarket])[15].contains("› +3,000 kW")
  expect map_after([:alder_quay, :eelmarket, :dyers_row])[15].contains("› +3,000 kW")
}

test "windows flicker once the needle is low, and not before" {
  expect not map_after([:alder_quay], minutes: 3)[3].contains("▫")
  expect map_after([:alder_quay], minutes: 7)[3].contains("▫")
}

test "a switch that tripped counts down its wait, and is then marked as ready" {
  expect map_after([:alder_quay], minutes: 9)[5].contains("wait 30 min")
  expect map_after([:alder_quay], minutes: 38)[5].contains("wait 1 min")
  expect map_after([:alder_quay], minutes: 39)[5].contains("› 849 kW")
}

test "a storm's next line is marked, and so is each fallen one with its key, and the crew's" {
  var night = Night.new(2)
  _ = run_for(edit night, 300)
  night.send_crew(:second)
  var frame = Frame.new((80, 16))
  draw(edit frame, night, :old_mill)
  rows = frame.text().lines().map(line => "{line}")
  expect rows[4] == "  1 Old Mill  ────a Alder Quay┄┄┄┄b Bellfoot  ┄!!┄c Cockle Bay┄┄┄┄3 Tide Race"
  expect rows[6] == "                       ┆              [×6]             ┆"
  expect rows[9] == "  d Dyers Row ┄┄┄┄e Eelmarket     f Foxglove  ┄┄┄┄g Glasshill ┄×7┄h Highspire"
  expect rows[11] == "       ┆               ┆               ┆               ×5"
}

test "a booked line is marked in parentheses, whichever way it runs" {
  (storm, row, marked) = each(
    (1, 6, "                       ┆              (!!)             ┆"),
    (3, 4, "  1 Old Mill  ────a Alder Quay(!!)b Bellfoot  ┄┄┄┄c Cockle Bay┄┄┄┄3 Tide Race"),
  )
  var night = Night.new(storm), frame = Frame.new((80, 16))
  night.book_crew(:first)
  draw(edit frame, night, :old_mill)
  expect frame.text().lines()[row] == marked
}

test "a generator counts down its warm-up, and then has an empty gauge" {
  var player = after_moves(gasworks_started)
  for (time, figures) in [
    ("21:10", "warm in 20"),
    ("21:29", "warm in 1"),
    ("21:30", "············"),
  ] {
    player.wait_until(time)
    expect player.figures_under("2 Gasworks") == figures
  }

  expect row_of(player.app, 21).ends_with(" 0 of 3,000 kW")
}

test "a lit district shows its surge until that has nearly faded, and then its homes" {
  var player = after_moves([("20:00", up.repeat(4)), ("20:15", "a")])
  for (time, figures) in [("20:15", "surge 424"), ("20:59", "surge 41"), ("21:00", "400 homes")] {
    player.wait_until(time)
    expect player.figures_under("a Alder Quay") == figures
  }
}

test "no current is drawn in a fallen line, even between two lit districts" {
  var player = after_moves([("23:30", "abcgf")], storm: 5)
  expect player.screen().contains("Foxglove  ┄×6┄g Glasshill")
  expect player.app.night.grid.lit.size == 5
}
