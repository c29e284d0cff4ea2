// The race that's being played.
import ./rules/races { Race }
import ./rules/sheet { Sheet }

pub var race = Race(1)
pub var sheet = Sheet(@race)
