// The limit on the memory that the table of counts takes, on all cores together.

const bytes_per_megabyte = 1 << 20

pub type Megabytes = Int where 1 <= it <= 1 << 30

pub data Budget { megabytes: Megabytes }

// `megabytes` is the least limit that would do, which may be more than can be asked for.
pub data Shortfall { megabytes: Int }

pub fn Shortfall.message(self) -> Text {
  "the table of counts needs at least --memory {@megabytes}. Rounding the votes, to thousands say, "
    + "needs less but gives only approximate shares"
}

// Fails if there's no room for even one core to hold a plane of the table.
pub fn Budget.fail_if_short(self, plane_bytes: Int) {
  needed = plane_bytes.ceil_div(bytes_per_megabyte)
  if needed > @megabytes { fail Shortfall { megabytes: needed } }
}
