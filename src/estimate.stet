// Rough times, for choosing between ways of counting that give the same counts. They were measured
// on 4 cores with the default memory. They never depend on a run's own, so neither does the choice.
import ./memory { Budget }

pub type Nanoseconds = F64

const usual = Budget { megabytes: memory.default_megabytes, cores: 4 }

// Whether a table can be built with no --memory.
pub fn fits_by_default(plane_bytes: i128) -> Bool { plane_bytes <= usual.bytes() }

// Estimates can be off, so a small difference is no reason to leave the usual way.
pub fn is_clearly_less(time: Nanoseconds, rival: Nanoseconds) -> Bool { 4.0 * time < 3.0 * rival }

// Returns the time for a table whose counts have this many bits, given that for a 16-bit plane.
pub fn of_table(plane_time: Nanoseconds, plane_bytes: i128, bits: Size) -> Nanoseconds {
  require plane_bytes > 0

  at_once = Int((usual.bytes() / plane_bytes).clamp(1, usual.cores))
  plane_time * F64((bits / 16 + 1).ceil_div(at_once))
}
