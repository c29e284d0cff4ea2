// How far the pieces of a finished cut have got, on their way onto each other.
import ./work

// Each piece that moves takes this long.
const flight_time = 1800ms

// This runs from 0, where they're apart, to 1.
pub var time = 0.0

// The verdict is held back until this is true, and it stays true through a replay.
pub var has_landed = false

// This is only the first flight, and not a replay.
pub live is_in_flight = work.verdict is not none and not @has_landed
pub live shown_verdict = if @has_landed { work.verdict } else { none }

pub action play_flight() {
  restart if running

  duration = flight_time * (work.race.hedgehogs - 1)
  @time = if Window.matches_media("(prefers-reduced-motion: reduce)") { 1.0 } else { 0.0 }
  var last_frame = await Window.next_frame()
  while @time < 1.0 {
    now = await Window.next_frame()
    @time = min(@time + (now - last_frame) / F64(duration.ms()), 1.0)
    last_frame = now
  }

  @has_landed = true
}

pub fn scrub_to(percent: Int) {
  play_flight.stop()
  @time = F64(percent) / 100.0
}

pub fn land() {
  scrub_to(100)
  @has_landed = true
}

pub fn reset() {
  scrub_to(0)
  @has_landed = false
}
