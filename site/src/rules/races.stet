// The rounds of the game. A race's number settles its outline, so everyone gets the same one.
import random
import ./grid { Cell }
import ./litter { Kinship, Litter, breed }

// In the Grimms' tale, the hare runs 73 times and drops on the 74th.
pub const last_race = 74

pub type RaceNumber = Int where 1 <= it <= last_race

pub data Race { number: RaceNumber, name: Text, shape: List<Cell>, plan: Litter }

data Recipe { name: Text, kinships: List<Kinship>, size: Size }

const tale: List<Recipe> = [
  Recipe { name: "Sunday Morning", kinships: [:mirrored], size: 10 },
  Recipe { name: "Crooked Legs", kinships: [:slid], size: 12 },
  Recipe { name: "The Wager", kinships: [:upside_down], size: 15 },
  Recipe { name: "The Turnip Field", kinships: [:turned], size: 12 },
  Recipe { name: "Already Here", kinships: [:flipped], size: 13 },
  Recipe { name: "Once More!", kinships: [:turned], size: 20 },
  Recipe { name: "Ears in the Wind", kinships: [:flipped], size: 24 },
  Recipe { name: "A Cousin Calls", kinships: [:slid, :slid], size: 9 },
  Recipe { name: "Three in a Furrow", kinships: [:turned, :turned], size: 10 },
  Recipe { name: "The Sloe Bush", kinships: [:upside_down, :flipped], size: 12 },
  Recipe { name: "Gold and Brandy", kinships: [:flipped], size: 34 },
  Recipe { name: "Buxtehude Heath", kinships: [:turned, :flipped], size: 19 },
]

// The races after these are rematches.
pub const races_in_tale = 12

fn recipe(number: RaceNumber) -> Recipe {
  if number <= races_in_tale { return tale[number - 1] }
  kinships: List<Kinship> = match number % 6 {
    0 => [:turned, :flipped]
    3 => [:flipped, :slid]
    1 | 4 => [:turned]
    else => [:flipped]
  }

  cells = 32 + number * 2 / 3
  Recipe { name: "Rematch {number - races_in_tale}", size: cells / (kinships.size + 1), kinships }
}

pub fn Race.new(number: RaceNumber) -> Race {
  Recipe { name, kinships, size } = recipe(number)
  var rng = random.new(number)
  plan = breed(kinships, size, edit rng)

  // Sorting leaves no trace of the plan in the order of the cells.
  Race { number, name, shape: plan.cells().sorted_by(cell => (2 * cell.q + cell.r, cell.r)), plan }
}

pub fn Race.hedgehogs(self) -> Size { @plan.motions.size }
