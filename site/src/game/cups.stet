// The cups, each of which is a puzzle of its own.

// `drop` is how far above the oil the platform starts, in beads, and `mass` is in beads too.
// `limit` is the greatest force that the cup survives, in hundredths of its weight.
// A catch earns a star, a second if it spends no more than `good`, and a third for `great`.
pub table Cup | title: Str | drop: F64 | mass: F64 | limit: Int | battery: Size | good: Int
    | great: Int {
  canteen  | "Canteen"  | 6.0  | 1800.0 | 260 | 4000 | 2600 | 2000
  willow   | "Willow"   | 11.0 | 1800.0 | 240 | 2400 | 2050 | 1750
  rosebud  | "Rosebud"  | 5.0  | 2400.0 | 200 | 2800 | 2400 | 2100
  celadon  | "Celadon"  | 8.0  | 900.0  | 230 | 1700 | 1500 | 1200
  imperial | "Imperial" | 6.0  | 1800.0 | 230 | 2800 | 2550 | 2350
  kintsugi | "Kintsugi" | 12.0 | 2800.0 | 235 | 2600 | 2400 | 2150
}

pub fn Cup.stars_for(self, spent: Int) -> Int {
  claim 1 <= result <= 3
  claim (result >= 2) == (spent <= @good) and (result == 3) == (spent <= @great)

  if spent <= @great { 3 } else if spent <= @good { 2 } else { 1 }
}

// The platform's mass with no brass weights on it.
pub const bare_mass = 900.0

pub const ballast_tick = 240

// The mass of the weights that land on the platform partway through a try.
pub fn Cup.ballast(self) -> F64 {
  if self == :imperial { 2400.0 } else { 0.0 }
}

pub fn Cup.mass_at(self, tick: Int) -> F64 {
  if tick < ballast_tick { @mass } else { @mass + @ballast() }
}
