// The jobs of a bush plane's navigation display. The clock counts milliseconds.

import executive { Job, JobId, Limit, Plan, Stage, Tick }

// The jobs' results, each of which is stored at its position in this list.
pub type Reading =
  | meters_flown
  | fuel_burned_ml
  | meters_to_go
  | height_ft
  | is_low
  | wind_kt
  | frames

// These jobs' positions in the plan.
pub const radar: JobId = 2
pub const weather: JobId = 3

pub const route_meters = 3000
const meters_per_second = 50
const fuel_ml_per_second = 14
const lowest_safe_height_ft = 500

// Only the latest height matters, and ten a second are plenty.
pub const radar_limit = Limit { queue_size: 1, when_full: :keep_latest, gap: 100 }

pub fn plan(limit_on_radar: Limit?) -> Plan {
  jobs = [
    Job {
      name: "navigation",
      priority: 20,
      importance: :essential,
      phases: [advance, burn_fuel, repeat(_, 1000)],
      first_call: 500,
    },
    Job {
      name: "display",
      priority: 10,
      importance: :essential,
      phases: [compose_frame, repeat(_, 250)],
      first_call: 0,
    },
    Job {
      name: "radar",
      priority: 30,
      importance: :optional(2),
      phases: [record_height, warn_if_low],
      limit: limit_on_radar,
    },
    Job {
      name: "weather",
      priority: 5,
      importance: :optional(1),
      phases: [update_wind, repeat(_, 2000)],
      first_call: 0,
    },
  ]

  Plan { jobs, slots: 6, results: Reading.all.size, calm_period: 6000 }
}

fn repeat(edit stage: Stage, period: Tick) { stage.repeat_every(period) }

// If this were lost or applied twice, the position would be wrong for the rest of the flight.
fn advance(edit stage: Stage) { stage.add(Int(Reading.meters_flown), meters_per_second) }

fn burn_fuel(edit stage: Stage) { stage.add(Int(Reading.fuel_burned_ml), fuel_ml_per_second) }

fn compose_frame(edit stage: Stage) {
  stage.set(Int(Reading.meters_to_go), route_meters - stage.get(Int(Reading.meters_flown)))
  stage.add(Int(Reading.frames), 1)
}

fn record_height(edit stage: Stage) {
  if stage.trigger is :request(feet) { stage.set(Int(Reading.height_ft), feet) }
}

fn warn_if_low(edit stage: Stage) {
  stage.set(Int(Reading.is_low), Int(stage.get(Int(Reading.height_ft)) < lowest_safe_height_ft))
}

// The simulated wind picks up as the flight goes on.
fn update_wind(edit stage: Stage) { stage.set(Int(Reading.wind_kt), 10 + stage.now / 8000) }
