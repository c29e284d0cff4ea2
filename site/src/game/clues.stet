// The hints that have been given, and the faint last try. Neither is saved.
import ../rules/grid { Edge }
import ../rules/hints { Hint }

pub var hint = Hint.nothing
pub var last_try: List<Edge> = []

pub fn give_hint() { @hint = @hint.next() }
pub fn remember_try(edges: [Edge]) { @last_try = edges }

pub fn forget() {
  @hint = :nothing
  @last_try = []
}
