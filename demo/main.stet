// Flies the last minute of a bush plane's route. On the way, the radar altimeter jams and floods
// the executive with requests, and later the power dips and resets the processor. Then it flies
// the same minute again, with a limit on the radar's requests.

import executive { Executive, Limit, Ram, Tick }
import ./avionics { Reading, route_meters }

// The simulated processor gets through one phase in this many milliseconds.
const step_time = 10
const flight_time = 60_000

// The dip comes between two of navigation's phases.
const power_dip_at = 47_510

fn radar_requests(now: Tick, is_faulty: Bool) -> Size {
  if is_faulty and 12_000 <= now < 27_000 { 25 } else { Int(now % 500 == 100) }
}

// Calls `watch` after each step.
fn fly(is_faulty: Bool, radar_limit: Limit?, watch: fn(Executive<Ram>, Tick)) -> Executive<Ram> {
  plan = avionics.plan(radar_limit)
  var computer = executive.start(plan, Ram(plan.memory_size()))
  for now in 0..flight_time by step_time {
    if is_faulty and now == power_dip_at {
      computer = executive.resume(plan, computer.into_memory(), now)
    }

    height_ft = u32((flight_time - now) / 100 + 300)
    for _ in 0..radar_requests(now, is_faulty) {
      _ = computer.request(avionics.radar, now, height_ft)
    }

    _ = computer.step(now)
    watch(computer, now + step_time)
  }

  computer
}

fn reading(computer: Executive<Ram>, which: Reading) -> Int { computer.result(Int(which)) }

fn column(computer: Executive<Ram>, which: Reading, unit: Str) -> Text {
  "{reading(computer, which)}{unit}".pad_start(8)
}

fn display_line(computer: Executive<Ram>, now: Tick) -> Text {
  flown = reading(computer, :meters_flown) * 24 / route_meters
  track = "{"=".repeat(flown)}>{".".repeat(24 - flown)}"

  // A shed job's results are stale, so the pilot isn't shown them.
  has_radar = not computer.shed.has(avionics.radar)
  has_weather = not computer.shed.has(avionics.weather)
  off = "off".pad_start(8)
  [
    "{now / 1000} s  {track}".pad_start(31),
    column(computer, :meters_to_go, " m"),
    column(computer, :fuel_burned_ml, " ml"),
    column(computer, :frames, ""),
    if has_weather { column(computer, :wind_kt, " kt") } else { off },
    if has_radar { column(computer, :height_ft, " ft") } else { off },
    if has_radar and reading(computer, :is_low) == 1 { " LOW" } else { "" },
  ].join("")
}

fn counts_line(computer: Executive<Ram>) -> Text {
  counts = computer.counts(avionics.radar)
  [
    "{counts.started} started",
    "{counts.waiting} waiting",
    "{counts.full} full",
    "{counts.dropped} dropped",
    "{counts.shed} shed",
    "{counts.discarded} discarded",
  ].join(", ")
}

fn show_flight(radar_limit: Limit?) {
  Console.print("time  route                       to go  burned  frames    wind  height")
  var explained = 0
  _ = fly(is_faulty: true, radar_limit, watch: (computer, now) => {
    for number in explained + 1..=computer.restart_count {
      Console.print("      ! {computer.explain(number).replace(". ", ".\n        ")}")
    }

    explained = computer.restart_count
    if now % 5000 == 0 { Console.print(display_line(computer, now)) }

    // The reset will set the counts back to 0, so they're shown before it as well as at the end.
    if now == power_dip_at or now == flight_time {
      Console.print("      radar: {counts_line(computer)}")
    }
  })
}

fn main() {
  Console.print("With no limit on the radar:")
  show_flight(radar_limit: none)
  Console.print(
    "\nWith the radar limited to its latest request, every {avionics.radar_limit.gap} ms:"
  )
  show_flight(avionics.radar_limit)
}
