// The budget for tests that aren't about memory.
import ./memory { Budget }

pub const ample = Budget { megabytes: 4096, cores: 4 }
