// Rough times, for choosing between ways of counting that give the same counts. They were measured
// on 4 cores with the default memory. They never depend on a run's own, so neither does the choice.
// Each way's `time_to_count` works out how many steps it takes, and this file has each step's time.
//
// A run makes these choices, in this order. One that's by votes alone starts at the third.
// 1. `Plan.best` in double.stet chooses some simpler rules whose counts add up to the run's.
// 2. `Either.way` in either.stet chooses how to count each of those, which may be by votes alone.
// 3. `way_for` in banzhaf.stet chooses a table or pairing, by size. If a run by votes alone has
//    changes, `shared_table` chooses between making them in that table and counting afresh.
import ./memory { Budget }

pub type Nanoseconds = F64

// These are for one entry of a plane of the table by votes (plane.stet). Its members are added in
// batches, which share the cost of loading an entry.
pub const fill_entry: Nanoseconds = 0.3
pub const add_to_entry: Nanoseconds = 0.05
pub const load_entry: Nanoseconds = 0.2
pub const read_entry: Nanoseconds = 0.3

// A division has to wait for the entry that's `weight` before, so a light member is slow.
pub table divide_entry(weight: Size) -> Nanoseconds {
  0..=1    => 2.5
  2..=31   => 0.9
  32..=127 => 0.2
  else     => 0.1
}

// These are to fill one entry of a grid's plane, or to add a member to it (grid.stet). A plane of
// up to about `cached_bytes` stays in its core's cache.
pub const cached_grid_entry: Nanoseconds = 0.05
pub const uncached_grid_entry: Nanoseconds = 0.3
pub const cached_bytes = 1 << 21

// These are to pair one coalition that's short of the votes (quarters.stet). That's quicker the
// fewer different totals the coalitions have, which is up to `few_totals` for the first of these.
pub const pair_among_few_totals: Nanoseconds = 7.0
pub const pair_among_some_totals: Nanoseconds = 20.0
pub const pair_among_many_totals: Nanoseconds = 60.0
pub const few_totals = 1000

// These are for going through small coalitions (small.stet). Each member gets a copy of the others'
// weights. The largest coalitions are visited a vector at a time, and the rest by a call for each.
pub const copy_weight: Nanoseconds = 0.2
pub const visit_in_vector: Nanoseconds = 0.04
pub const visit_by_call: Nanoseconds = 1.5

// This is to add two long counts, as each member with no votes needs (voteless.stet).
pub const add_long_counts: Nanoseconds = 10.0

// The machine that the times are for.
const usual = Budget { megabytes: memory.default_megabytes, cores: 4 }

// A table has a plane for each prime, and a prime holds about this many bits of a count.
const bits_per_plane = 16

// Whether a table can be built with no --memory.
pub fn fits_by_default(plane_bytes: i128) -> Bool { plane_bytes <= usual.bytes() }

// Estimates can be off, so a way has to save over a quarter of the time to replace the usual one.
pub fn is_clearly_less(time: Nanoseconds, rival: Nanoseconds) -> Bool { 4.0 * time < 3.0 * rival }

// Returns the time for a table whose counts have this many bits, given that for one plane.
pub fn of_table(plane_time: Nanoseconds, plane_bytes: i128, bits: Size) -> Nanoseconds {
  require plane_bytes > 0

  at_once = Int((usual.bytes() / plane_bytes).clamp(1, usual.cores))
  plane_time * F64((bits / bits_per_plane + 1).ceil_div(at_once))
}
