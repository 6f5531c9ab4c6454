const perfect = Grade { reading: :good, places_off: 0 }
const misread = Grade { reading: :close, places_off: 0 }
const misplaced = Grade { reading: :good, places_off: -1 }
const small_root = Kind { operation: :root, zone: :middle, magnitude: :small }
const plain_product = Kind { operation: :product, zone: :low, magnitude: :plain }
const large_quotient = Kind { operation: :quotient, zone: :high, magnitude: :large }

// Any wrong digits are put down to the reading.
fn after(kind: Kind, grades: [Grade]) -> Coach {
  var coach = Coach.new()
  for marks in grades {
    coach.record(kind, marks, if marks.reading is :good { none } else { :reading })
  }

  coach
}

// The percentages of problems that share the operation, the zone and the magnitude of `kind`.
fn shares(coach: Coach, kind: Kind) -> [Int; 3] {
  var rng = random.new(1), counts = [0; 3]
  for _ in 0..10_000 {
    chosen = coach.choose(kind.operation.sort, edit rng)
    if chosen.operation == kind.operation { counts[0] += 1 }
    if chosen.zone == kind.zone { counts[1] += 1 }
    if chosen.magnitude == kind.magnitude { counts[2] += 1 }
  }

  [counts[0] / 100, counts[1] / 100, counts[2] / 100]
}

fn is_near(found: [Int; 3], expected: [Int; 3]) -> Bool {
  [0, 1, 2].all(at => (found[at] - expected[at]).abs() <= 2)
}

test "at first, all topics are as likely" {
  expect is_near(shares(Coach.new(), small_root), [33, 33, 33])
  expect Coach.new().weak_spots(:single).is_empty()
}

test "a miss brings back the topics that it's about" {
  at = each(0..3)
  kind = Kind { operation: Operation.all[at], zone: Zone.all[at], magnitude: Magnitude.all[at] }
  expect is_near(shares(after(kind, [misread]), kind), [60, 60, 33])
  expect is_near(shares(after(kind, [misplaced]), kind), [60, 33, 60])
}

test "a wrong setting makes its part of D neither weaker nor stronger" {
  kind = Kind { ..small_root, operation: each(Operation.all) }
  before = after(kind, [misread])
  var coach = copy before
  coach.record(kind, misread, each(Slip.setting, Slip.wrong_half))
  expect coach.zones == before.zones and coach.operations != before.operations
}

test "weak spots are named" {
  expect after(small_root, [misread]).weak_spots(:single) == ["square roots", "reading 2–4"]
  expect after(small_root, [misplaced]).weak_spots(:single)
    == ["square roots", "the point in small numbers"]
  expect after(plain_product, [misread, misplaced]).weak_spots(:single)
    == ["products", "reading 1–2", "the point in plain numbers"]
  expect after(large_quotient, [misread, misplaced]).weak_spots(:single)
    == ["quotients", "reading 4–10", "the point in large numbers"]
}

test "of two weak spots in a group, the weaker is named" {
  var coach = after(plain_product, [misread])
  for _ in 0..2 { coach.record(small_root, misread, :reading) }
  expect coach.weak_spots(:single) == ["square roots", "reading 2–4"]
}

test "each group's weak spot is named and brought back, whatever the other groups' are" {
  set_time_limit(120s)
  kind = Kind {
    operation: each(Operation.all),
    zone: each(Zone.all),
    magnitude: each(Magnitude.all),
  }

  coach = after(kind, [Grade { reading: :misread, places_off: 1 }])
  expect coach.weak_spots(kind.operation.sort)
    == [kind.operation.topic, kind.zone.topic, kind.magnitude.topic]
  expect is_near(shares(coach, kind), [60, 60, 60])
}

test "chains and single problems share their zones and sizes, and not their operations" {
  small_swap = Kind { ..small_root, operation: :index_swap }
  (missed, other) = each((small_root, small_swap), (small_swap, small_root))
  coach = after(missed, [Grade { reading: :misread, places_off: 1 }])
  expect coach.weak_spots(other.operation.sort) == ["reading 2–4", "the point in small numbers"]
  expect is_near(shares(coach, other), [33, 60, 60])
}

test "a chain's topics are named" {
  (operation, name) = each(
    (Operation.pure_chain, "pure chains"),
    (Operation.mixed_chain, "mixed chains"),
    (Operation.index_swap, "index swaps"),
  )

  expect after(Kind { ..small_root, operation }, [misread]).weak_spots(:chain)
    == [name, "reading 2–4"]
}

test "a weak spot fades with success" {
  expect after(small_root, [misread, perfect, perfect]).weak_spots(:single).is_empty()
  mended = after(small_root, [misread] + List.filled(10, perfect))
  expect is_near(shares(mended, small_root), [33, 33, 33])
}

test "other topics still come up after any run of misses" {
  coach = after(small_root, List.filled(1000, Grade { reading: :misread, places_off: 2 }))
  other = Kind { operation: :product, zone: :high, magnitude: :large }
  expect is_near(shares(coach, other), [14, 14, 14])
}
