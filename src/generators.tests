// Random edits and plans, for several modules' tests.
import random
import ./friction { LossTable }
import ./plan { Pipe, Plan, Tap }
import ./units { Draw, Flow, Head, Height, Length, Metres }

// ## Random edits

// Two tanks are often level, or just a millimetre apart.
pub fn random_level(edit rng: random.Rng) -> Text { "{9 + rng.below(4)}.00{rng.below(2)}" }

// Points sit at whole metres, so they often share a spot with each other or with a fitting.
pub fn random_line(edit rng: random.Rng) -> Text {
  (a, b, pipe, fitting) =
    ("n{rng.below(14)}", "n{rng.below(14)}", "p{rng.below(10)}", "f{rng.below(6)}")
  (height, at, length) = (rng.below(12), rng.below(6), 1 + rng.below(12))
  (size, half) = (["20mm", "25mm"][rng.below(2)], [".0", ".5"][rng.below(2)])
  demand = "{1 + rng.below(12)}.{rng.below(1000).zero_pad(3)} {rng.below(5)}"
  match rng.below(28) {
    0..=1 => "tank {a} {random_level(edit rng)}"
    2..=4 => "tap {a} {height} {demand}"
    5 => "junction {a} {height}"
    6..=7 => "branch {a} {height} {pipe} {at}"
    8..=13 => "pipe {pipe} {size} {length} {a} {b}"
    14..=15 => "connect {a} {pipe} {at}"
    16 => "bend {fitting} {pipe} {at}{half}"
    17 => "valve {fitting} {pipe} {at}{half}"
    18 => "close {[a, fitting][rng.below(2)]}"
    19 => "open {[a, fitting][rng.below(2)]}"
    20 => "remove {[a, pipe, fitting][rng.below(3)]}"
    21 => "disconnect {a} {pipe}"
    22 => "height {a} {height}"
    23 => "demand {a} {demand}"
    24 => "size {pipe} {size}"
    25..=26 => "merge {a} {b}"
    else => "length {pipe} {length}"
  }
}

// ## Random trees

pub type Style =
  // The tanks are at all sorts of levels, high above the taps.
  | tank_farm
  // Many taps are on one floor, which leaves them all just at zero pressure once the water runs
  // out. Some points have no length of pipe between them.
  | flats

// Each point hangs from one of the `reach` before it. About one in `tank_odds` is a tank, and the
// others are taps.
//
// Some tests name seeds that once failed, so keep the order in which this draws its numbers.
pub fn random_tree(
  seed: u32,
  losses: LossTable,
  style: Style,
  points: Int,
  reach: Int = 5,
  tank_odds: Int = 4,
) -> Plan {
  var rng = random.new(seed), plan = Plan.new()
  (street, floors) = if style is :flats {
    (900_000 * rng.below(2), 1 + rng.below(4))
  } else {
    (0, 1)
  }

  sizes = losses.columns.keys()
  for i in 0..points {
    (level, tap) = match style {
      :tank_farm => (farm_level(edit rng), farm_tap(edit rng))
      :flats => (roof_level(edit rng, street), flat_tap(edit rng, street, floors))
    }

    plan.add("n{i}", if i == 0 or rng.below(tank_odds) == 0 { :tank(level) } else { :tap(tap) })
    if i == 0 { continue }

    length = Length(Metres.units(100 + rng.below(20_000)))
    plan.add("p{i}", :pipe(Pipe { size: sizes[rng.below(sizes.size)], length }))
    plan.connect("n{i - 1 - rng.below(min(i, reach))}", "p{i}", 0)
    touches_parent = style is :flats and rng.below(10) == 0
    plan.connect("n{i}", "p{i}", if touches_parent { 0 } else { length })
  }

  plan
}

pub fn farm_level(edit rng: random.Rng) -> Height {
  Height(Metres.units(20_000 + rng.below(2_000)))
}

fn farm_tap(edit rng: random.Rng) -> Tap {
  Tap { height: 0, flow: Draw(Flow.units(1 + rng.below(12_000))), need: 1 }
}

// The street's height is in millimetres.
fn roof_level(edit rng: random.Rng, street: Int) -> Height {
  Height(Metres.units(street + 12_000 + 500 * rng.below(4)))
}

fn flat_tap(edit rng: random.Rng, street: Int, floors: Int) -> Tap {
  Tap {
    height: Height(Metres.units(street + 3_000 * rng.below(floors))),
    flow: Draw(Flow.units(1 + rng.below(30_000))),
    need: Head(Metres.units(rng.below(2) * rng.below(10_000))),
  }
}
