// A player who waits for the needle, for tests that need a large grid at work.
import ../app { App }
import ../city { District, Plant }
import ./nights { nudges_to }

// An order in which the whole city can be lit on the calm night.
pub const city_route: [District; 11] = [
  :alder_quay,
  :eelmarket,
  :dyers_row,
  :bellfoot,
  :cockle_bay,
  :glasshill,
  :kiln_end,
  :highspire,
  :juniper,
  :foxglove,
  :inkwell,
]

// The last four make a loop.
pub const loop_route: List<District> = [
  :alder_quay,
  :eelmarket,
  :dyers_row,
  :bellfoot,
  :cockle_bay,
  :glasshill,
  :foxglove,
]

// Takes one turn, working toward the route's first dark district.
pub fn follow_route(edit app: App, route: [District], cue: Int) {
  work_toward(edit app, route.first_where(district => not app.night.grid.is_lit(district)), cue)
}

// Throttles up, and closes the next switch once the needle gets to `cue`. With nothing left that
// the generators could carry, it holds the needle level.
pub fn work_toward(edit app: App, next: District?, cue: Int) {
  start_generators(edit app)
  (demand, capacity, needle) = (app.night.demand(), app.night.capacity(), app.night.needle)
  if next is some(district)
      and demand + app.night.load(district).draw(app.night.minute) * 7 / 10 < capacity {
    if needle >= cue { app.obey(:close(district)) }
    aim_for(edit app, capacity)
  } else {
    aim_for(edit app, demand - needle * capacity / 10_000)
  }
}

pub fn start_generators(edit app: App) {
  for plant in Plant.all {
    if app.night.grid.is_lit(plant.district) { app.obey(:select(plant)) }
  }
}

// Sets every running generator to the same share of its capacity, to give about `power` in all.
pub fn aim_for(edit app: App, power: Int) {
  capacity = app.night.capacity()
  percent = ((power * 20 + capacity / 2) / capacity).clamp(0, 20) * 5
  for plant in Plant.all {
    if app.night.generator(plant).state is not :running { continue }
    app.obey(:select(plant))
    for nudge in nudges_to(app.night.generator(plant), percent) { app.obey(:throttle(nudge)) }
  }
}
