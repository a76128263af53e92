// The tries that the page plays by itself, until the player takes over.
import ../rules/plan { Plan }
import ./cups { Cup }

pub data Act { cup: Cup, plan: Plan }

// No catch here is worth more than one star, so the better answers are left for the player.
pub const acts: List<Act> = [
  Act { cup: :canteen, plan: Plan.steady(8) },
  Act { cup: :willow, plan: Plan.through([(8, 2), (14, 14), (22, 14), (26, 2)]) },
  Act { cup: :willow, plan: Plan.through([(11, 10), (16, 10), (22, 7), (27, 9), (35, 7)]) },
  Act { cup: :rosebud, plan: Plan.through([(2, 3), (10, 10), (16, 8), (24, 2), (35, 2)]) },
  Act { cup: :rosebud, plan: Plan.through([(7, 13), (12, 13), (16, 8), (23, 9), (35, 7)]) },
  Act { cup: :celadon, plan: Plan.through([(8, 6), (14, 6), (17, 5), (25, 5), (35, 6)]) },
  Act {
    cup: :canteen,
    plan: Plan.through([(3, 10), (20, 10), (21, 0), (24, 0), (25, 10), (35, 10)]),
  },
  Act { cup: :imperial, plan: Plan.through([(7, 9), (13, 9), (19, 7), (24, 12), (35, 9)]) },
  Act { cup: :kintsugi, plan: Plan.steady(10) },
  Act { cup: :kintsugi, plan: Plan.through([(12, 12), (17, 12), (22, 10), (28, 11), (35, 9)]) },
]
