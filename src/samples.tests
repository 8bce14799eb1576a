// Small airstrips and requests for the tests of the planner. Their times are bare ticks.
import time
import ./airstrip { Aircraft, Crew, Day, Stand }
import ./flight { Flight, Status }
import ./slots { Load, Need, Slot, Window }
import ./ticks { Span }

// Each crew unloads 100 kg in a tick.
pub fn day_with(stands: Int, crews: Int, closes: Int = 100) -> Day {
  Day {
    daylight: Span { start: 0, end: closes },
    stands: List.filled_by(stands, i => Stand { number: i + 1, largest: :large }),
    crews: List.filled_by(crews, i => Crew { name: "crew-{i + 1}", kg_per_hour: 1_200 }),
  }
}

pub fn need_for(kg: Int, land_from: Int, land_by: Int, aircraft: Aircraft = :small) -> Need {
  Need {
    load: Load { aircraft, kg, equipment: [] },
    window: Window { land_from, land_by, unloaded_by: 1_000 },
  }
}

// A small plane's visit, with no waiting.
pub fn visit(start: Int, end: Int, stand: Int = 1, crew: Int = 1) -> Slot {
  Slot {
    landing: Span { start, end: start + 1 },
    stand,
    crew: "crew-{crew}",
    unloading: Span { start: start + 1, end: end - 1 },
    departure: Span { start: end - 1, end },
  }
}

pub fn flight_of(agency: Str, cargo: Str, status: Status) -> Flight {
  load = need_for(100, 0, 0).load
  Flight {
    agency,
    agency_name: agency,
    callsign: "AID 1",
    cargo,
    load,
    flying_time: 20m,
    land_from: 0,
    date: time.date(Moment.epoch()),
    status,
  }
}
