// A slot is one whole visit: a landing, a stand, unloading and a departure.
import json { Json }
import ./airstrip { Aircraft, Crew, Day, Equipment, Kilograms, Stand, StandNumber }
import ./ticks { Span, Tick, ticks_per_hour }

// What a flight brings, and the equipment that it takes to unload it.
pub data Load { aircraft: Aircraft, kg: Kilograms, equipment: Equipment }

pub fn Load.fits_on(self, stand: Stand) -> Bool { @aircraft.rank <= stand.largest.rank }

pub fn Load.can_use(self, crew: Crew) -> Bool { @equipment.all(item => crew.equipment.has(item)) }

pub fn Load.unloading_ticks(self, crew: Crew) -> Int {
  // It's long enough to move all of the cargo, and a tick less wouldn't be.
  claim result >= 1
  claim (result - 1) * crew.kg_per_hour < @kg * ticks_per_hour <= result * crew.kg_per_hour

  (@kg * ticks_per_hour).ceil_div(crew.kg_per_hour)
}

pub data Slot { landing: Span, stand: StandNumber, crew: Text, unloading: Span, departure: Span }

// Parking has no times of its own, so a landing can't be given without it.
pub fn Slot.parking(self) -> Span { Span { start: @landing.start, end: @departure.end } }

// Returns whether the visit could really be made on that day, if no other flight were in the way.
pub fn Slot.serves(self, load: Load, day: Day) -> Bool {
  day.daylight.start <= @landing.start
    and @landing.length() == load.aircraft.runway_ticks
    and @landing.end <= @unloading.start < @unloading.end <= @departure.start
    and @departure.length() == load.aircraft.runway_ticks
    and @departure.end <= day.daylight.end
    and day.stands.any(stand => stand.number == @stand and load.fits_on(stand))
    and day.crews.any(crew => @is_unloaded_by(crew, load))
}

pub fn Slot.is_unloaded_by(self, crew: Crew, load: Load) -> Bool {
  crew.name == @crew and load.can_use(crew) and load.unloading_ticks(crew) <= @unloading.length()
}

pub type Resource = runway | stand | crew
pub Resource is Json

// Returns whether both slots need that resource at the same time.
pub fn Slot.competes_for(self, resource: Resource, other: Slot) -> Bool {
  match resource {
    :runway => other.uses_runway_in(@landing) or other.uses_runway_in(@departure)
    :stand => @stand == other.stand and @parking().overlaps(other.parking())
    :crew => @unloading.overlaps(other.unloading) and @crew == other.crew
  }
}

pub fn Slot.uses_runway_in(self, span: Span) -> Bool {
  @landing.overlaps(span) or @departure.overlaps(span)
}

pub fn Slot.clashes(self, other: Slot) -> Bool {
  @competes_for(:runway, other) or @competes_for(:stand, other) or @competes_for(:crew, other)
}

// When an agency can use a slot.
pub data Window { land_from: Tick, land_by: Tick, unloaded_by: Tick }

pub data Need { load: Load, window: Window }

pub fn Slot.meets(self, need: Need, day: Day) -> Bool {
  @serves(need.load, day)
    and need.window.land_from <= @landing.start <= need.window.land_by
    and @unloading.end <= need.window.unloaded_by
}

spec fn during(tick: Int, span: Span) -> Bool { span.start <= tick < span.end }

spec fn is_on_runway(slot: Slot, tick: Int) -> Bool {
  during(tick, slot.landing) or during(tick, slot.departure)
}

spec fn is_on_ground(slot: Slot, tick: Int) -> Bool {
  slot.landing.start <= tick < slot.departure.end
}

// What `clashes` is there to prevent: two planes on the runway or on a stand, or a crew in two
// places.
pub proof fn nothing_is_shared(a: Slot, b: Slot, tick: Tick) {
  require not a.clashes(b)
  claim not (is_on_runway(a, tick) and is_on_runway(b, tick))
  claim if is_on_ground(a, tick) and is_on_ground(b, tick) { a.stand != b.stand }
  claim if during(tick, a.unloading) and during(tick, b.unloading) { a.crew != b.crew }
}

pub proof fn no_fourth_plane(a: Slot, b: Slot, c: Slot, d: Slot, tick: Tick) {
  require not (a.clashes(b) or a.clashes(c) or a.clashes(d))
  require not (b.clashes(c) or b.clashes(d) or c.clashes(d))
  claim if is_on_ground(a, tick) and is_on_ground(b, tick) and is_on_ground(c, tick) {
    not is_on_ground(d, tick)
  }
}
