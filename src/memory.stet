// The limit on the memory that the table of counts takes, on all cores together.

const bytes_per_megabyte = 1 << 20

pub type Megabytes = Int where 1 <= it <= 1 << 30

pub const default_megabytes = 4096

// What a run may use.
pub data Budget { megabytes: Megabytes, cores: Size where it > 0 }

pub fn Budget.bytes(self) -> Int { @megabytes * bytes_per_megabyte }

pub spec fn Budget.has_room_for(self, bytes: Int) -> Bool { bytes <= @megabytes * (1 << 20) }

// `megabytes` is the least limit that would do, which may be more than can be asked for.
pub data Shortfall { megabytes: i128 }

pub fn Shortfall.message(self) -> Text {
  "the table of counts needs at least --memory {@megabytes}. Rounding the votes, to thousands say, "
    + "needs less but gives only approximate shares"
}

// Fails if there's no room for even one core to hold a plane of the table.
pub fn Budget.fail_if_short(self, plane_bytes: i128) {
  claim succeeds == @has_room_for(plane_bytes)
  claim if fails Shortfall(least) {
    (least.megabytes - 1) * (1 << 20) < plane_bytes <= least.megabytes * (1 << 20)
  }

  needed = (plane_bytes + bytes_per_megabyte - 1).floor_div(bytes_per_megabyte)
  if needed > @megabytes { fail Shortfall { megabytes: needed } }
}

// Returns how many of a table's planes may be held at once. If that isn't all of them, it's no more
// than the cores, since 5 long shares of the work would take 4 cores two rounds.
pub fn Budget.planes_at_once(self, planes: Size, plane_bytes: Int) -> Size {
  require plane_bytes > 0

  claim @has_room_for(result * plane_bytes)

  // No core is left idle if there's a plane for it, and room for that.
  claim result >= min(planes, @cores) or not @has_room_for((result + 1) * plane_bytes)

  fitting = @bytes() / plane_bytes
  if fitting >= planes { planes } else { min(fitting, @cores) }
}
