// What the player is told about something that has just happened.
import ./city { District, Line }
import ./hours { time_of_day }
import ./night { Event, Night, Refusal }

pub type Tone = calm | good | warning | bad
pub data News { text: Text, tone: Tone }

// What the message row is telling of.
pub type Message = event(Event) | refusal(Refusal) | already_dark(District)

pub fn of_message(message: Message, night: Night) -> News {
  match message {
    :event(event) => of_event(event)
    :refusal(refusal) => of_refusal(refusal, night)
    :already_dark(district) => of_already_dark(district)
  }
}

pub fn Message.is_true_of(self, night: Night) -> Bool {
  match self {
    // These tell of the past.
    :event(:tripped(_, _) | :valve_blown(_) | :fell(_, _) | :mended(_)) => true
    :event(:warmed_up(plant)) => night.generator(plant).state is :running
    :refusal(:no_power(district)) => not night.grid.reaches(district)
    :refusal(:line_down(district)) => night.grid.is_severed(district)
    :refusal(:resetting(district)) => night.minutes_to_reset(district) > 0
    :refusal(:cut_off(plant)) => not night.grid.is_lit(plant.district)
    :refusal(:crew_beside(district, until)) =>
      night.endangers_crew(district) and night.repair?.done_at == until
    :refusal(:crew_busy(until)) => night.repair?.done_at == until
    :refusal(:both_ends_live(line)) => night.grid.lit_ends(line) == 2
    :already_dark(district) => not night.grid.is_lit(district)
  }
}

fn of_event(event: Event) -> News {
  match event {
    :tripped(district, 0) => News {
      text: "The needle hit bottom. {district.title} tripped!",
      tone: :bad,
    }
    :tripped(district, others) => News {
      text: "{district.title} tripped, and took {others.with_noun("district", "districts")} with it!",
      tone: :bad,
    }
    :valve_blown(plant) => News {
      text: "Overspeed! {plant.title} blew its valve, and lost half its output.",
      tone: :bad,
    }
    :warmed_up(plant) => News {
      text: "{plant.title} is running. Press {plant.key} to take its throttle.",
      tone: :good,
    }
    :fell(line, 0) => News { text: "The line {line.title()} fell!", tone: :bad }
    :fell(line, darkened) => News {
      text: "The line {line.title()} fell, and {darkened.with_noun("district", "districts")} went dark!",
      tone: :bad,
    }
    :mended(line) => News { text: "The line {line.title()} is mended.", tone: :good }
  }
}

fn of_refusal(refusal: Refusal, night: Night) -> News {
  text = match refusal {
    :no_power(district) => "No power reaches {district.title}. Light a neighbor first."
    :line_down(district) => "The line to {district.title} is down."
    :resetting(district) => {
      ready = night.minute + night.minutes_to_reset(district)
      "The switch at {district.title} tripped, and resets at {time_of_day(ready)}."
    }
    :cut_off(plant) => "{plant.title} can't start until {plant.district.title} is lit."
    :crew_beside(district, until) =>
      "The crew is working beside {district.title} until {time_of_day(until)}."
    :crew_busy(until) => "The crew is busy until {time_of_day(until)}."
    :both_ends_live(line) => "Both ends are live. Open {end_to_open(line, night).title} first."
  }

  News { text, tone: :warning }
}

// The end whose opening stops fewer generators, or else darkens fewer homes, or else has the
// earlier letter.
fn end_to_open(line: Line, night: Night) -> District {
  claim result == line.from or result == line.to
  claim every end in [line.from, line.to] {
    (named, other) = (left_after_opening(night, result), left_after_opening(night, end))
    named.generators >= other.generators
      and (named.generators > other.generators or named.homes >= other.homes)
      and (named != other or result.key <= end.key)
  }

  // Opening Alder Quay would black out the city.
  claim if night.grid.lit_ends(line) == 2 { result is not :alder_quay }

  (from, to) = (left_after_opening(night, line.from), left_after_opening(night, line.to))
  if (to.generators, to.homes) > (from.generators, from.homes) { line.to } else { line.from }
}

// The generators that are running or warming up, and the homes that are lit.
data Remains { generators: Int, homes: Int }

fn left_after_opening(night: Night, district: District) -> Remains {
  // The mill never stops, and every lit district depends on Alder Quay.
  claim result.generators >= 1
  claim if district is :alder_quay { result.generators == 1 and result.homes == 0 }
  claim if district is not :alder_quay and night.grid.is_lit(district) { result.homes > 0 }

  var next = copy night
  next.open_switch(district)
  prove if not night.grid.lit.is_empty() { night.grid.flow[0] is :alder_quay }
  prove if not next.grid.lit.is_empty() { next.grid.flow[0] is :alder_quay }
  Remains {
    generators: next.generators.count(each => each.state is not :off),
    homes: next.lit_households(),
  }
}

// Caps Lock is the likely cause.
fn of_already_dark(district: District) -> News {
  News {
    text: "{district.title} is already dark. A small {district.key} lights it.",
    tone: :warning,
  }
}
