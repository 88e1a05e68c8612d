// A town that's small enough to work out by hand. Spot 4 is a crossing.
//
//   0 Ada --- 1 Ben
//     |   \ /   |
//     |    4    |
//     |   / \   |
//   3 Dot --- 2 Cy
import ./arrow { Arrow }
import ./plan { Plan }
import ./town { Footpath, House, Spot, Town }

pub fn square() -> Town {
  ends: List<(Spot, Spot)> = [(0, 1), (1, 2), (2, 3), (3, 0), (0, 4), (1, 4), (2, 4), (3, 4)]
  Town {
    houses: [
      House { name: "Ada", surplus: :tomato, wishes: [:peas, :corn] },
      House { name: "Ben", surplus: :corn, wishes: [:tomato] },
      House { name: "Cy", surplus: :carrot, wishes: [:corn, :tomato] },
      House { name: "Dot", surplus: :peas, wishes: [:carrot] },
    ],
    paths: ends.map(((a, b)) => Footpath(a, b)),
  }
}

// Reads "042" as the spots 0, 4 and 2.
pub fn spots(digits: [u8]) -> List<Spot> { digits.map(digit => Size(digit - '0')) }

// Reads "01 142" as an arrow from 0 to 1, and another from 1 through 4 to 2.
pub fn arrows(text: Str) -> List<Arrow> {
  text.words().list().map(word => Arrow { stops: spots(word) })
}

pub fn plan_of(text: Str) -> Plan { Plan(square()).adding(arrows(text)) }
