// Chooses the ticks and labels that a scale shows at a given magnification. With enough room, they
// are those of a ten-inch rule.
import ./number { Number }
import ./rule { Scale }

// The fewest columns between neighbors.
const min_tick_gap = 1.5
const min_label_gap = 6.0

// The ways to divide the stretch between two whole numbers, in hundredths, finest first.
const tick_steps = [1, 2, 5, 10, 20, 50]
const label_steps = [5, 10, 50]

// From the most prominent to the least. Every rank but `minor` has a label.
pub type Rank = index | whole | major | minor

pub data Tick { hundredths: Int, rank: Rank }

pub fn Tick.value(self) -> F64 { F64(@hundredths) / 100.0 }

pub fn Tick.label(self) -> Text { "{Number(@hundredths, -2)}" }

// Returns the scale's ticks from left to right. `zoom` is the columns to a step.
pub fn along(scale: Scale, zoom: F64) -> List<Tick> {
  var ticks = List<Tick>()
  for decade in 0..scale.decades {
    for whole in 1..10 {
      tick_step = finest_tick_step(scale, whole, zoom)
      label_step = finest_label_step(scale, whole, zoom, tick_step)
      for part in 0..100 by tick_step {
        ticks.push(Tick {
          hundredths: (whole * 100 + part) * 10.pow(decade),
          rank: rank_of(whole, part, label_step),
        })
      }
    }
  }

  ticks.push(Tick { hundredths: 100 * 10.pow(scale.decades), rank: :index })
  ticks
}

fn rank_of(whole: Int, part: Int, label_step: Int) -> Rank {
  if part == 0 {
    return if whole == 1 { :index } else { :whole }
  }

  if part % label_step == 0 { :major } else { :minor }
}

// The smallest division on a ten-inch rule, in hundredths.
table engraved_step(scale: Scale, whole: Int) -> Int {
  :a | 1     => 2
  :a | 2..=4 => 5
  :a | _     => 10
  _  | 1     => 1
  _  | 2..=3 => 2
  _  | _     => 5
}

fn finest_tick_step(scale: Scale, whole: Int, zoom: F64) -> Int {
  engraved = engraved_step(scale, whole)
  tick_steps.first_where(step => {
    step % engraved == 0 and tightest_gap(scale, whole, step) * zoom >= min_tick_gap
  }) else 100
}

fn finest_label_step(scale: Scale, whole: Int, zoom: F64, tick_step: Int) -> Int {
  label_steps.first_where(step => {
    step > tick_step
      and step % tick_step == 0
      and tightest_gap(scale, whole, step) * zoom >= min_label_gap
  }) else 100
}

// Divisions narrow toward the right, so the last one before the next whole number is the tightest.
fn tightest_gap(scale: Scale, whole: Int, step: Int) -> F64 {
  end = F64(whole + 1)
  scale.distance_to(end) - scale.distance_to(end - F64(step) / 100.0)
}
