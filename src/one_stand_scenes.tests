// Planes that are an hour away.
import ./booking { Arrival }
import ./outage_scenes { arrival }

// A large plane that's an hour away, and stays for 90 minutes.
pub fn large(cargo: Str, from: Str, latest: Str? = none) -> Arrival {
  Arrival { ..arrival(cargo, :large, 6_000, from, latest), flight_minutes: 60 }
}

pub fn small(cargo: Str, kg: Int, from: Str, latest: Str? = none) -> Arrival {
  Arrival { ..large(cargo, from, latest), aircraft: :small, kg }
}
