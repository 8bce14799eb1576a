// A slot is one whole visit: a landing, a stand, unloading and a departure.
//
// The planner and its claims both call these functions, so only the claims here would notice a slip
// in one.
import json { Json }
import ./airstrip { Aircraft, Crew, Day, Equipment, Kilograms, Stand, StandNumber }
import ./ticks { Span, Tick, ticks_per_hour }

// What a flight brings, and the equipment that it takes to unload it.
pub data Load { aircraft: Aircraft, kg: Kilograms, equipment: Equipment }

pub fn Load.fits_on(self, stand: Stand) -> Bool {
  claim result == match stand.largest {
    :small => @aircraft is :small
    :medium => @aircraft is :small | :medium
    :large => true
  }

  @aircraft.rank <= stand.largest.rank
}

pub fn Load.can_use(self, crew: Crew) -> Bool {
  claim result == every needed in @equipment {
    any item in crew.equipment { item == needed }
  }

  @equipment.all(item => crew.equipment.has(item))
}

pub fn Load.unloading_ticks(self, crew: Crew) -> Int {
  // It's long enough to move all of the cargo, and a tick less wouldn't be.
  claim result >= 1
  claim (result - 1) * 5 * crew.kg_per_hour < @kg * 60 <= result * 5 * crew.kg_per_hour

  (@kg * ticks_per_hour).ceil_div(crew.kg_per_hour)
}

pub data Slot { landing: Span, stand: StandNumber, crew: Text, unloading: Span, departure: Span }

// Parking has no times of its own, so a landing can't be given without it.
pub fn Slot.parking(self) -> Span { Span { start: @landing.start, end: @departure.end } }

// Returns whether the visit could really be made on that day, if no other flight were in the way.
pub fn Slot.serves(self, load: Load, day: Day) -> Bool {
  claim result
    == (has_whole_timetable(self, load.aircraft, day) and has_stand_and_crew(self, load, day))

  day.daylight.start <= @landing.start
    and @landing.length() == load.aircraft.runway_ticks
    and @landing.end <= @unloading.start < @unloading.end <= @departure.start
    and @departure.length() == load.aircraft.runway_ticks
    and @departure.end <= day.daylight.end
    and day.stands.any(stand => stand.number == @stand and load.fits_on(stand))
    and day.crews.any(crew => @is_unloaded_by(crew, load))
}

spec fn has_whole_timetable(slot: Slot, aircraft: Aircraft, day: Day) -> Bool {
  Slot { landing, unloading, departure, .. } = slot
  on_runway = match aircraft {
    :small => 5
    :medium => 10
    :large => 15
  }

  minutes_in(landing) == on_runway
    and minutes_in(departure) == on_runway
    and day.daylight.start <= landing.start
    and landing.end <= unloading.start
    and unloading.end <= departure.start
    and departure.end <= day.daylight.end
}

spec fn has_stand_and_crew(slot: Slot, load: Load, day: Day) -> Bool {
  has_stand = any stand in day.stands { stand.number == slot.stand and load.fits_on(stand) }
  has_stand and any crew in day.crews { slot.is_unloaded_by(crew, load) }
}

spec fn minutes_in(span: Span) -> Int { 5 * (span.end - span.start) }

pub fn Slot.is_unloaded_by(self, crew: Crew, load: Load) -> Bool {
  spec has_time = load.kg * 60 <= crew.kg_per_hour * minutes_in(@unloading)
  claim result == (has_time and crew.name == @crew and load.can_use(crew))

  crew.name == @crew and load.can_use(crew) and load.unloading_ticks(crew) <= @unloading.length()
}

pub type Resource = runway | stand | crew
pub Resource is Json

// Returns whether both slots need that resource at the same time.
pub fn Slot.competes_for(self, resource: Resource, other: Slot) -> Bool {
  match resource {
    :runway => other.uses_runway_in(@landing) or other.uses_runway_in(@departure)
    :stand => @stand == other.stand and @parking().overlaps(other.parking())
    :crew => @unloading.overlaps(other.unloading) and @crew == other.crew
  }
}

pub fn Slot.needs_from(self, other: Slot) -> List<Resource> {
  Resource.all.filter(resource => @competes_for(resource, other))
}

pub fn Slot.uses_runway_in(self, span: Span) -> Bool {
  @landing.overlaps(span) or @departure.overlaps(span)
}

pub fn Slot.clashes(self, other: Slot) -> Bool {
  @competes_for(:runway, other) or @competes_for(:stand, other) or @competes_for(:crew, other)
}

// When an agency can use a slot.
pub data Window { land_from: Tick, land_by: Tick, unloaded_by: Tick }

// A stand that can't be given out for a slot that begins before `until`, or all day if that's none.
pub data Block { stand: StandNumber, until: Tick? }

pub fn is_kept_off(stand: Int, start: Tick, blocks: [Block]) -> Bool {
  blocks.any(block => block.stand == stand and not (block.until is some(end) and end <= start))
}

pub type Facility = runway | stand(StandNumber) | crew(Text)

pub table resource_of(facility: Facility) -> Resource {
  :runway   => :runway
  :stand(_) => :stand
  :crew(_)  => :crew
}

// A time when something can't be used, as the coordinator reported it.
pub data Outage { what: Facility, span: Span, reason: Text }

pub fn Slot.runs_into(self, outage: Outage) -> Bool {
  match outage.what {
    :runway => @uses_runway_in(outage.span)
    :stand(number) => @stand == number and @parking().overlaps(outage.span)
    :crew(name) => @unloading.overlaps(outage.span) and @crew == name
  }
}

pub fn Slot.runs_into_any(self, outages: [Outage]) -> Bool { outages.any(it => @runs_into(it)) }

pub data Need { load: Load, window: Window, blocks: List<Block> = [], outages: List<Outage> = [] }

pub fn Slot.meets(self, need: Need, day: Day) -> Bool {
  @serves(need.load, day)
    and need.window.land_from <= @landing.start <= need.window.land_by
    and @unloading.end <= need.window.unloaded_by
    and not is_kept_off(@stand, @landing.start, need.blocks)
    and not @runs_into_any(need.outages)
}

spec fn stand_size(slot: Slot, day: Day) -> Aircraft? {
  day.stands.first_where(stand => stand.number == slot.stand)?.largest
}

pub spec fn crew_kinds(name: Text, day: Day) -> Int {
  opaque
  crew = day.crews.first_where(it => it.name == name) else return 0
  Set.of(crew.equipment).size
}

// The order of slots as NOTES.md gives it. The planner has its own `preference`, which has to
// agree.
pub spec fn Slot.is_better_than(self, other: Slot, day: Day) -> Bool {
  (stay, other_stay) = (@departure.end - @landing.start, other.departure.end - other.landing.start)
  (size, other_size) = (stand_size(self, day), stand_size(other, day))
  if @unloading.end != other.unloading.end { return @unloading.end < other.unloading.end }
  if stay != other_stay { return stay < other_stay }
  if size != other_size { return size == :small or other_size == :large }
  crew_kinds(@crew, day) < crew_kinds(other.crew, day)
}

spec fn during(tick: Int, span: Span) -> Bool { span.start <= tick < span.end }

spec fn is_on_runway(slot: Slot, tick: Int) -> Bool {
  during(tick, slot.landing) or during(tick, slot.departure)
}

pub spec fn is_on_ground(slot: Slot, tick: Int) -> Bool {
  slot.landing.start <= tick < slot.departure.end
}

// What `clashes` is there to prevent: two planes on the runway or on a stand, or a crew in two
// places. promises.stet proves that it never happens.
pub spec fn share_something_at(tick: Int, a: Slot, b: Slot) -> Bool {
  (is_on_runway(a, tick) and is_on_runway(b, tick))
    or (is_on_ground(a, tick) and is_on_ground(b, tick) and a.stand == b.stand)
    or (during(tick, a.unloading) and during(tick, b.unloading) and a.crew == b.crew)
}

// `clashes` sees no clash where there's none, which would displace a flight for nothing.
pub proof fn every_clash_is_real(a: Slot, b: Slot, load_a: Load, load_b: Load, day: Day) {
  require a.serves(load_a, day) and b.serves(load_b, day) and a.clashes(b)
  claim any tick: Tick { share_something_at(tick, a, b) }

  // Sharing begins when one of the two starts to use something.
  prove share_something_at(a.landing.start, a, b)
    or share_something_at(b.landing.start, a, b)
    or share_something_at(a.unloading.start, a, b)
    or share_something_at(b.unloading.start, a, b)
    or share_something_at(a.departure.start, a, b)
    or share_something_at(b.departure.start, a, b)
}

spec fn is_using(facility: Facility, slot: Slot, tick: Int) -> Bool {
  match facility {
    :runway => is_on_runway(slot, tick)
    :stand(number) => slot.stand == number and is_on_ground(slot, tick)
    :crew(name) => slot.crew == name and during(tick, slot.unloading)
  }
}

spec fn is_caught_at(tick: Int, slot: Slot, outage: Outage) -> Bool {
  during(tick, outage.span) and is_using(outage.what, slot, tick)
}

// A visit runs into an outage just when, at some time, it would be using the thing that's out.
pub proof fn outages_catch_only_their_users(slot: Slot, outage: Outage, load: Load, day: Day) {
  require slot.serves(load, day) and outage.span.start < outage.span.end
  claim slot.runs_into(outage) == any tick: Tick { is_caught_at(tick, slot, outage) }

  // That begins when the outage does, or when the visit starts to use something.
  prove if slot.runs_into(outage) {
    is_caught_at(outage.span.start, slot, outage)
      or is_caught_at(slot.landing.start, slot, outage)
      or is_caught_at(slot.unloading.start, slot, outage)
      or is_caught_at(slot.departure.start, slot, outage)
  }
}
