import ./app { App }
import ./helpers/keyboard { after_moves, gasworks_started, row_of }
import ./helpers/random_play { play_hasty_nights }

test "a refusal of the crew names the end that leaves the rest of the city lit" {
  var player = after_moves([("22:00", "5"), ("23:35", "abfjied26")], storm: 4)
  expect player.message() == "Both ends are live. Open Eelmarket first."
  player.press("E")
  expect player.message() == ""
  expect player.app.night.grid.lit == [:alder_quay, :bellfoot, :foxglove, :juniper, :inkwell]
}

test "the end that a refusal names follows the grid, and spares a generator that's warming up" {
  var player = after_moves([("22:05", "abfgjk5")], storm: 2)
  expect player.message() == "Both ends are live. Open Kiln End first."
  player.press("4")
  expect player.message() == "Both ends are live. Open Glasshill first."
  player.press("G")
  expect player.message() == "" and player.app.night.grid.is_lit(:kiln_end)
}

test "a refusal of the crew spares a running generator, though that darkens more homes" {
  // Eelmarket feeds Dyers Row. The two have 950 homes, and Inkwell has 1,100.
  var player = after_moves(gasworks_started + [("22:00", "bfji5")], storm: 4)
  expect player.app.night.generator(:gasworks).state == :running
  expect player.message() == "Both ends are live. Open Inkwell first."
  player.press("Dd")
  expect player.message() == "Both ends are live. Open Eelmarket first."
}

// How many generators are still running or warming up, and how many homes are still lit.
fn spared_by_opening(app: App, district: District) -> (Int, Int) {
  var obedient = copy app
  obedient.obey(:open(district))
  (obedient.night.generators.count(each => each.state is not :off), obedient.night.lit_households())
}

test "opening an end that a refusal names never leaves me less than opening the other would" {
  var named_ends = Set<District>()
  play_hasty_nights(app => {
    some(:refusal(:both_ends_live(line))) = app.message() else return
    words = row_of(app, 16)
    for (end, other) in [(line.from, line.to), (line.to, line.from)] {
      if not words.contains(end.title) { continue }
      named_ends.add(end)
      expect spared_by_opening(app, end) >= spared_by_opening(app, other)
      expect words == "Both ends are live. Open {end.title} first."
    }
  })

  // Every district on a loop has had its turn, apart from Alder Quay.
  expect District.all.filter(each => not named_ends.has(each))
    == [:alder_quay, :dyers_row, :highspire]
}
