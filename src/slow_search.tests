// The slow models' search, which tries every possible visit a tick at a time. It's written from the
// spec, and takes only the fields of the program's records, and none of its functions.
import ./airstrip { Aircraft, Crew, Day, Stand }
import ./slots { Need, Slot }
import ./ticks { Span }

// When the cargo is off, how long the plane stays, the size of its stand, and how much equipment
// its crew has. Lower is better.
type Score = (Int, Int, Int, Int)

// This is also how many ticks it holds the runway for.
table size_of(aircraft: Aircraft) -> Int {
  :small  => 1
  :medium => 2
  :large  => 3
}

// Each tick at which the runway, a stand or a crew is in use.
pub data Busy { cells: Set<(Text, Int)> = Set() }

// This fails the test if two of the slots share anything.
pub fn Busy.of(slots: [Slot]) -> Busy {
  var busy = Busy {}
  for slot in slots {
    busy.occupy("runway", slot.landing.start, slot.landing.end)
    busy.occupy("stand {slot.stand}", slot.landing.start, slot.departure.end)
    busy.occupy(slot.crew, slot.unloading.start, slot.unloading.end)
    busy.occupy("runway", slot.departure.start, slot.departure.end)
  }

  busy
}

fn Busy.occupy(edit self, what: Str, start: Int, end: Int) {
  expect @is_free(what, start, end)
  for tick in start..end { @cells.add((what, tick)) }
}

fn Busy.is_free(self, what: Str, start: Int, end: Int) -> Bool {
  for tick in start..end {
    if @cells.has((what, tick)) { return false }
  }

  true
}

// Returns every free span of that length in daylight.
fn Busy.free_spans(self, what: Str, length: Int, day: Day) -> List<Span> {
  var spans = List<Span>()
  for start in day.daylight.start..=day.daylight.end - length {
    if @is_free(what, start, start + length) { spans.push(Span { start, end: start + length }) }
  }

  spans
}

fn Busy.visits_with(self, stand: Stand, crew: Crew, day: Day, need: Need) -> List<Slot> {
  Need { load, window } = need
  var work = 1, found = List<Slot>()
  while work * 5 * crew.kg_per_hour < 60 * load.kg { work += 1 }
  runway = @free_spans("runway", size_of(load.aircraft), day)
  unloadings = @free_spans(crew.name, work, day).filter(it => it.end <= window.unloaded_by)
  for landing in runway.filter(it => window.land_from <= it.start <= window.land_by) {
    for departure in runway.filter(it => @is_free("stand {stand.number}", landing.start, it.end)) {
      for unloading in unloadings.filter(
        it => landing.end <= it.start and it.end <= departure.start
      ) {
        found.push(Slot { landing, stand: stand.number, crew: crew.name, unloading, departure })
      }
    }
  }

  found
}

// Returns the free visits that tie for the best.
pub fn Busy.best_visits(self, day: Day, need: Need) -> List<Slot> {
  var scored = List<(Score, Slot)>()
  for stand in day.stands.filter(it => size_of(it.largest) >= size_of(need.load.aircraft)) {
    for crew in day.crews.filter(it => Set.of(it.equipment).has_all(Set.of(need.load.equipment))) {
      for slot in @visits_with(stand, crew, day, need) {
        stay = slot.departure.end - slot.landing.start
        scored.push(((slot.unloading.end, stay, size_of(stand.largest), crew.equipment.size), slot))
      }
    }
  }

  best = scored.map(it => it.0).min()
  scored.filter(it => it.0 == best).map(it => it.1)
}

pub fn Busy.has_room(self, day: Day, need: Need) -> Bool { not @best_visits(day, need).is_empty() }
