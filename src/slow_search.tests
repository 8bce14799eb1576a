// The slow models' search, which tries every possible visit a tick at a time. It's written from the
// spec, and takes only the fields of the program's records, and none of its functions.
import ./airstrip { Aircraft, Crew, Day, Stand }
import ./slots { Load, Need, Slot }
import ./ticks { Span }

// When the cargo is off, how long the plane stays, the size of its stand, and how many kinds of
// equipment its crew has. Lower is better.
type Score = (Int, Int, Int, Int)

// This is also how many ticks it holds the runway for.
pub table size_of(aircraft: Aircraft) -> Int {
  :small  => 1
  :medium => 2
  :large  => 3
}

// Each tick at which the runway, a stand or a crew is in use.
pub data Busy { cells: Set<(Text, Int)> = Set() }

fn uses_of(slot: Slot) -> List<(Text, Int, Int)> {
  [
    ("runway", slot.landing.start, slot.landing.end),
    ("stand {slot.stand}", slot.landing.start, slot.departure.end),
    (slot.crew, slot.unloading.start, slot.unloading.end),
    ("runway", slot.departure.start, slot.departure.end),
  ]
}

// This fails the test if two of the slots share anything.
pub fn Busy.of(slots: [Slot]) -> Busy {
  var busy = Busy {}
  for (what, start, end) in slots.flat_map(uses_of) {
    expect busy.is_free(what, start, end)
    for tick in start..end { busy.cells.add((what, tick)) }
  }

  busy
}

// `what` is "runway", a stand such as "stand 2", or a crew's name.
pub fn Busy.fill(edit self, what: Str, start: Int, end: Int) {
  for tick in start..end { @cells.add((what, tick)) }
}

pub fn Busy.is_clear_of(self, slot: Slot) -> Bool {
  uses_of(slot).all(((what, start, end)) => @is_free(what, start, end))
}

fn Busy.is_free(self, what: Str, start: Int, end: Int) -> Bool {
  for tick in start..end {
    if @cells.has((what, tick)) { return false }
  }

  true
}

// Returns every free span of that length in daylight.
fn Busy.free_spans(self, what: Str, length: Int, day: Day) -> List<Span> {
  var spans = List<Span>()
  for start in day.daylight.start..=day.daylight.end - length {
    if @is_free(what, start, start + length) { spans.push(Span { start, end: start + length }) }
  }

  spans
}

pub fn stands_for(load: Load, day: Day) -> List<Stand> {
  day.stands.filter(stand => size_of(stand.largest) >= size_of(load.aircraft))
}

pub fn crews_for(load: Load, day: Day) -> List<Crew> {
  day.crews.filter(crew => Set.of(crew.equipment).has_all(Set.of(load.equipment)))
}

fn ticks_to_unload(load: Load, crew: Crew) -> Int {
  var ticks = 1
  while ticks * 5 * crew.kg_per_hour < 60 * load.kg { ticks += 1 }
  ticks
}

// Whether that day has the daylight, the stand and the crew that the slot depends on.
pub fn is_possible(slot: Slot, day: Day, load: Load) -> Bool {
  allowed = slot.unloading.end - slot.unloading.start
  day.daylight.start <= slot.landing.start
    and slot.departure.end <= day.daylight.end
    and stands_for(load, day).any(it => it.number == slot.stand)
    and crews_for(load, day)
      .any(it => it.name == slot.crew and ticks_to_unload(load, it) <= allowed)
}

fn Busy.visits_with(self, stand: Stand, crew: Crew, day: Day, need: Need) -> List<Slot> {
  Need { load, window, .. } = need
  var found = List<Slot>()
  work = ticks_to_unload(load, crew)
  runway = @free_spans("runway", size_of(load.aircraft), day)
  unloadings = @free_spans(crew.name, work, day).filter(it => it.end <= window.unloaded_by)
  for landing in runway.filter(it => window.land_from <= it.start <= window.land_by) {
    for departure in runway.filter(it => @is_free("stand {stand.number}", landing.start, it.end)) {
      for unloading in unloadings.filter(
        it => landing.end <= it.start and it.end <= departure.start
      ) {
        found.push(Slot { landing, stand: stand.number, crew: crew.name, unloading, departure })
      }
    }
  }

  found
}

// Returns the free visits that tie for the best.
pub fn Busy.best_visits(self, day: Day, need: Need) -> List<Slot> {
  var scored = List<(Score, Slot)>()
  for stand in stands_for(need.load, day) {
    for crew in crews_for(need.load, day) {
      kinds = Set.of(crew.equipment).size
      for slot in @visits_with(stand, crew, day, need) {
        stay = slot.departure.end - slot.landing.start
        scored.push(((slot.unloading.end, stay, size_of(stand.largest), kinds), slot))
      }
    }
  }

  best = scored.map(it => it.0).min()
  scored.filter(it => it.0 == best).map(it => it.1)
}

pub fn Busy.has_room(self, day: Day, need: Need) -> Bool { not @best_visits(day, need).is_empty() }
