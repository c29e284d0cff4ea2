// The rounds of the game. A race's number settles its outline, so everyone gets the same one.
import random
import ./grid { Cell, Edge }
import ./litter { Kinship, Litter, breed }

// In the Grimms' tale, the hare runs 73 times and drops on the 74th.
pub const last_race = 74

pub type RaceNumber = Int where 1 <= it <= last_race

pub type Hedgehogs = Size where 2 <= it <= 3

// Wins are saved by number, so no race can be made with one number and another's outline.
pub type Race {
  pub readonly number: RaceNumber,
  pub readonly name: Text,
  pub readonly shape: List<Cell>,
  pub readonly hedgehogs: Hedgehogs,
  pub readonly plan: Litter,
}
  claim @plan == plan_for(@number) and @shape == outline_of(@plan)
  claim @hedgehogs == @plan.motions.size

data Recipe { name: Text, kinships: List<Kinship>, size: Size, seed: Int }

// These seeds were picked by eye.
const tale: List<Recipe> = [
  Recipe { name: "Sunday Morning", kinships: [:mirrored], size: 16, seed: 1 },
  Recipe { name: "Crooked Legs", kinships: [:upside_down], size: 18, seed: 21 },
  Recipe { name: "The Wager", kinships: [:slid], size: 16, seed: 13 },
  Recipe { name: "The Turnip Field", kinships: [:turned], size: 14, seed: 33 },
  Recipe { name: "Already Here", kinships: [:flipped], size: 16, seed: 42 },
  Recipe { name: "Once More!", kinships: [:turned], size: 20, seed: 54 },
  Recipe { name: "Ears in the Wind", kinships: [:flipped], size: 24, seed: 66 },
  Recipe { name: "A Cousin Calls", kinships: [:slid, :slid], size: 14, seed: 73 },
  Recipe { name: "Three in a Furrow", kinships: [:turned, :turned], size: 13, seed: 87 },
  Recipe { name: "The Sloe Bush", kinships: [:upside_down, :flipped], size: 15, seed: 91 },
  Recipe { name: "Gold and Brandy", kinships: [:flipped], size: 34, seed: 102 },
  Recipe { name: "Buxtehude Heath", kinships: [:turned, :flipped], size: 19, seed: 116 },
]

// The races after these are rematches.
pub const races_in_tale = 12

fn recipe(number: RaceNumber) -> Recipe {
  if number <= races_in_tale { return tale[number - 1] }
  kinships: List<Kinship> = match number % 6 {
    0 => [:turned, :flipped]
    3 => [:upside_down, :flipped]
    1 | 4 => [:turned]
    else => [:flipped]
  }

  cells = 32 + number * 2 / 3
  Recipe {
    name: "Rematch {number - races_in_tale}",
    size: cells / (kinships.size + 1),
    kinships,
    seed: number,
  }
}

pub fn Race.new(number: RaceNumber) -> Race {
  claim result.number == number

  plan = plan_for(number)
  Race {
    number,
    name: recipe(number).name,
    shape: outline_of(plan),
    hedgehogs: plan.motions.size,
    plan,
  }
}

fn plan_for(number: RaceNumber) -> Litter {
  Recipe { kinships, size, seed, .. } = recipe(number)
  var rng = random.new(seed)
  breed(kinships, size, edit rng)
}

// Sorting leaves no trace of the plan in the order of the cells.
fn outline_of(plan: Litter) -> List<Cell> {
  plan.cells().sorted_by(cell => (2 * cell.q + cell.r, cell.r))
}

pub fn Race.is_as_planned(self, cut: [Edge]) -> Bool { @plan.seam().all(edge => cut.has(edge)) }
