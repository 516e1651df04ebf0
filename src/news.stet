// What the player is told about something that has just happened, and how long that stays true.
import ./cheaper_end { end_to_open }
import ./city { District }
import ./hours { time_of_day }
import ./night { Event, Night, Refusal }

pub type Tone = calm | good | warning | bad
pub data News { text: Text, tone: Tone }

// What the message row is telling of.
pub type Message = event(Event) | refusal(Refusal) | already_dark(District)

pub fn of_message(message: Message, night: Night) -> News {
  match message {
    :event(event) => of_event(event)
    :refusal(refusal) => of_refusal(refusal, night)
    :already_dark(district) => of_already_dark(district)
  }
}

pub fn Message.is_true_of(self, night: Night) -> Bool {
  match self {
    // These tell of the past.
    :event(:tripped(_, _) | :valve_blown(_) | :fell(_, _) | :mended(_)) => true
    :event(:warmed_up(plant)) => night.generator(plant).state is :running
    :refusal(:no_power(district)) => not night.grid.reaches(district)
    :refusal(:line_down(district)) => night.grid.is_severed(district)
    :refusal(:resetting(district)) => night.minutes_to_reset(district) > 0
    :refusal(:cut_off(plant)) => not night.grid.is_lit(plant.district)
    :refusal(:crew_beside(district, until)) =>
      night.endangers_crew(district) and night.mend?.done_at == until
    :refusal(:crew_busy(until)) => night.mend?.done_at == until
    :refusal(:both_ends_live(line)) => night.grid.lit_ends(line) == 2
    :already_dark(district) => not night.grid.is_lit(district)
  }
}

fn of_event(event: Event) -> News {
  match event {
    :tripped(district, 0) => News {
      text: "The needle hit bottom. {district.title} tripped!",
      tone: :bad,
    }
    :tripped(district, others) => News {
      text: "{district.title} tripped, and took {others.with_noun("district", "districts")} with it!",
      tone: :bad,
    }
    :valve_blown(plant) => News {
      text: "Overspeed! {plant.title} blew its valve, and lost half its output.",
      tone: :bad,
    }
    :warmed_up(plant) => News {
      text: "{plant.title} is running. Press {plant.key} to take its throttle.",
      tone: :good,
    }
    :fell(line, 0) => News { text: "The line {line.title()} fell!", tone: :bad }
    :fell(line, darkened) => News {
      text: "The line {line.title()} fell, and {darkened.with_noun("district", "districts")} went dark!",
      tone: :bad,
    }
    :mended(line) => News { text: "The line {line.title()} is mended.", tone: :good }
  }
}

fn of_refusal(refusal: Refusal, night: Night) -> News {
  text = match refusal {
    :no_power(district) => "No power reaches {district.title}. Light a neighbor first."
    :line_down(district) => "The line to {district.title} is down."
    :resetting(district) => {
      ready = night.minute + night.minutes_to_reset(district)
      "The switch at {district.title} tripped, and resets at {time_of_day(ready)}."
    }
    :cut_off(plant) => "{plant.title} can't start until {plant.district.title} is lit."
    :crew_beside(district, until) =>
      "The crew is working beside {district.title} until {time_of_day(until)}."
    :crew_busy(until) => "The crew is busy until {time_of_day(until)}."
    :both_ends_live(line) => "Both ends are live. Open {end_to_open(line, night).title} first."
  }

  News { text, tone: :warning }
}

// Caps Lock is the likely cause.
fn of_already_dark(district: District) -> News {
  News {
    text: "{district.title} is already dark. A small {district.key} lights it.",
    tone: :warning,
  }
}
