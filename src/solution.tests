import random
import ./grade { Grade }
import ./helpers { written }
import ./problem { Kind }

fn script(problem: Problem) -> List<Text> {
  moves(problem).flat_map(move => [move.action, move.reason])
}

test "a product that runs off the end uses the other index" {
  expect script(:product(written("64"), written("0.0317"))) == [
    "Move the hairline to 6.4 on D.",
    "Only the digits of 64 matter for now.",
    "Slide the 10 of C under the hairline.",
    "With the 1 there, 3.17 on C would be past the end of D.",
    "Move the hairline to 3.17 on C.",
    "Adding the two lengths multiplies the numbers.",
    "Read 2-0-3 on D, under the hairline.",
    "The rule gives only the digits.",
    "Place the point: 2.03",
    "As a guide, 60 × 0.03 is about 1.8.",
  ]
  expect script(:product(written("2"), written("3"))).has("Slide the 1 of C under the hairline.")
}

test "a quotient is read at whichever index is over D" {
  over = script(:quotient(written("600"), written("4")))
  expect over.has("Move the hairline to the 1 of C.") and over.has("Place the point: 150")
  expect over.has("Read 1-5-0-0 on D, under the hairline.")
  under = script(:quotient(written("3"), written("40")))
  expect under.has("Move the hairline to the 10 of C.") and under.has("Place the point: 0.075")
}

test "a root explains its half of A" {
  expect script(:root(written("0.00456"))) == [
    "Move the hairline to 45.6, on the right half of A.",
    "Moving the point two places at a time turns 0.00456 into 45.6.",
    "Read 6-7-5 on D, under the hairline.",
    "The rule gives only the digits.",
    "Place the point: 0.0675",
    "It's between √0.0001 = 0.01 and √0.01 = 0.1.",
  ]
  expect script(:root(written("456")))[0] == "Move the hairline to 4.56, on the left half of A."
}

test "each move shifts one part, and the last gives a perfect answer" (kind: Kind, seed: u32) {
  var rng = random.new(seed), before = Rule {}, last_action = ""
  problem = kind.draw(edit rng)
  for move in moves(problem) {
    expect move.setting.slide == before.slide or move.setting.cursor == before.cursor
    (before, last_action) = (move.setting, move.action)
  }

  answer = written(last_action.trim_prefix("Place the point: "))
  expect grade.judge(answer, problem.answer()) == Grade { reading: :good, places_off: 0 }
}

// What's read with the hairline on each step of D, and one step to either side of it.
fn readings_near_each_step() -> List<List<Number>> {
  List.filled_by(rule.length + 1, step => {
    [step - 1, step, step + 1].filter_map(
      near => Rule { cursor: try Position.of(near) }.reading(:d)
    )
  })
}

fn all_good(readings: [Number], truth: Number) -> Bool {
  readings.all(reading => grade.judge_digits(reading.digits, truth.digits) is :good)
}

test "for every problem, the proper setting earns the reading mark, even a column out" {
  set_time_limit(120s)
  readings = readings_near_each_step()
  operands = List.filled_by(900, at => Number(100 + at, -2))
  positions = operands.map(operand => Scale.d.position_of(operand))
  for i, a in operands {
    for radicand in [a, Number { ..a, exponent: 1 }] {
      expect all_good(readings[take_root(radicand)[0].setting.cursor], radicand.square_root())
    }

    for j, b in operands {
      expect all_good(readings[product_setting(positions[i], positions[j]).cursor], a.times(b))
      expect all_good(
        readings[quotient_setting(positions[i], positions[j]).cursor],
        a.divided_by(b),
      )
    }
  }
}
