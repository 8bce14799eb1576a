// What the airstrip has on one day, as the coordinator sets it.
import json { Json }
import ./cargo { Name }
import ./ticks { Span }

// A larger plane holds the runway for longer, since it has to turn round and taxi back along it.
pub table Aircraft | rank: Int | runway_ticks: Int {
  small            | 0         | 1
  medium           | 1         | 2
  large            | 2         | 3
}

pub Aircraft is Json

// A stand is a parking place, and there's room for only three.
pub type StandNumber = Int where 1 <= it <= 3
pub data Stand is Json { number: StandNumber, largest: Aircraft }

pub type Stands = List<Stand>
  where Set.of(it.map(stand => stand.number)).size == it.size, "can't list a stand twice"

pub type Kilograms = Int where 1 <= it <= 1_000_000
pub type Equipment = List<Name> where it.size <= 20
pub data Crew is Json { name: Name, kg_per_hour: Kilograms, equipment: Equipment = [] }

pub type Crews = List<Crew>
  where it.size <= 10 and Set.of(it.map(crew => crew.name)).size == it.size,
    "must be at most 10 crews, with different names"

pub data Day { daylight: Span, stands: Stands, crews: Crews }
