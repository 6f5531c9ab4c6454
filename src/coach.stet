// Tracks the learner's weak spots, and leans the next problem toward them.
import random { Rng }
import ./grade { Grade }
import ./problem { Kind, Magnitude, Operation, Sort, Zone }
import ./verdict { Slip }

// Every topic has this weight besides its weakness, so the weakest is at most five times as likely
// as another.
const base_weight = 25

// A topic that's at least this weak is named as a weak spot.
const weak_enough_to_name = 30

// A running average of how often a topic is missed, as a percentage.
type Weakness = Int where 0 <= it <= 100

// Three topics, one of which is in every problem.
type Topics { weakness: [Weakness; 3] = [0; 3] }
type Slot = Int where 0 <= it < 3

pub type Coach {
  // Each sort of problem has its own operations, and they share the other two groups.
  operations: [Topics; 2] = [Topics {}; 2],
  zones: Topics = Topics {},
  magnitudes: Topics = Topics {},
}

pub fn Coach.new() -> Coach { Coach {} }

pub spec fn Coach.weakness_in(self, zone: Zone) -> Int { @zones.weakness[Int(zone)] }

// A decimal error counts against the magnitude, and any error against the operation. Wrong digits
// count against the zone only if they're put down to the reading.
pub spec fn Coach.follows(self, before: Coach, kind: Kind, marks: Grade, slip: Slip?) -> Bool {
  (was_read, was_placed) = (marks.reading is :good, marks.places_off == 0)
  zones_follow = if was_read or slip is some(:reading) {
    @zones.follows(before.zones, Int(kind.zone), was_read)
  } else {
    @zones == before.zones
  }

  operations_follow = every sort: Sort {
    (now, was) = (@operations[Int(sort)], before.operations[Int(sort)])
    if sort == kind.operation.sort {
      now.follows(was, slot_of(kind.operation), was_read and was_placed)
    } else {
      now == was
    }
  }

  zones_follow
    and operations_follow
    and @magnitudes.follows(before.magnitudes, Int(kind.magnitude), was_placed)
}

// Whether this topic's weakness went the right way unless it's at its limit, and no other's moved.
spec fn Topics.follows(self, before: Topics, slot: Slot, was_right: Bool) -> Bool {
  (now, was) = (@weakness[slot], before.weakness[slot])
  (if was_right { now < was or now == 0 } else { now > was or now == 100 })
    and every other in 0..3 { other == slot or @weakness[other] == before.weakness[other] }
}

pub fn Coach.record(edit self, kind: Kind, marks: Grade, slip: Slip?) {
  claim @follows(old self, kind, marks, slip)

  is_misread = marks.reading is not :good
  is_misplaced = not marks.is_decimal_right()

  // A wrong setting says nothing of how well the true value's part of D is read.
  if not is_misread or slip is some(:reading) { @zones.record(Int(kind.zone), is_misread) }
  @magnitudes.record(Int(kind.magnitude), is_misplaced)
  @operations[Int(kind.operation.sort)].record(slot_of(kind.operation), is_misread or is_misplaced)
}

pub fn Coach.choose(self, sort: Sort, edit rng: Rng) -> Kind {
  claim result.operation.sort == sort

  Kind {
    operation: operations_of(sort)[@operations[Int(sort)].choose(edit rng)],
    zone: Zone.all[@zones.choose(edit rng)],
    magnitude: Magnitude.all[@magnitudes.choose(edit rng)],
  }
}

// Names the weakest zone, magnitude and operation of this sort, leaving out any that's going well.
pub fn Coach.weak_spots(self, sort: Sort) -> List<Text> {
  var names = List<Text>()
  if @operations[Int(sort)].weakest() is some(slot) { names.push(operations_of(sort)[slot].topic) }
  if @zones.weakest() is some(slot) { names.push(Zone.all[slot].topic) }
  if @magnitudes.weakest() is some(slot) { names.push(Magnitude.all[slot].topic) }
  names
}

// The operation in each slot of a sort's Topics.
table operations_of(sort: Sort) -> [Operation; 3] {
  :single => [:product, :quotient, :root]
  :chain  => [:pure_chain, :mixed_chain, :index_swap]
}

fn slot_of(operation: Operation) -> Slot {
  claim operations_of(operation.sort)[result] == operation
  claim never panics

  operations_of(operation.sort).find(operation) else panic("every operation has a slot")
}

fn Topics.record(edit self, slot: Slot, is_miss: Bool) {
  // A miss adds to a topic's weight and a success takes from it, until it's at its limit.
  claim if is_miss {
    @weight(slot) > (old self).weight(slot) or @weakness[slot] == 100
  }

  claim if not is_miss {
    @weight(slot) < (old self).weight(slot) or @weakness[slot] == 0
  }

  claim every other in 0..3 { other == slot or @weight(other) == (old self).weight(other) }

  before = @weakness[slot]
  @weakness[slot] = if is_miss { (before + 101) / 2 } else { before * 2 / 3 }
}

fn Topics.weight(self, slot: Slot) -> Int { base_weight + @weakness[slot] }

fn Topics.total_weight(self) -> Int {
  claim result == @weight(0) + @weight(1) + @weight(2)

  // No topic's share falls below one in eleven.
  claim every slot in 0..3 { 11 * @weight(slot) >= result }

  @weight(0) + @weight(1) + @weight(2)
}

// A lottery, in which each topic holds as many tickets as its weight.
fn Topics.choose(self, edit rng: Rng) -> Slot {
  ticket = rng.below(@total_weight())
  if ticket < @weight(0) { 0 } else if ticket < @weight(0) + @weight(1) { 1 } else { 2 }
}

fn Topics.weakest(self) -> Slot? {
  slot = try @weakness.find_max_by(weakness => weakness)
  if @weakness[slot] >= weak_enough_to_name { slot } else { none }
}
