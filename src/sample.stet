// One day's sample of page loads, as the team's telemetry reports it for one feature.
import json { Json }
import time
import ./host { Host }
import ./releases { Release }

// Shares and rates are in millionths.
pub const million = 1_000_000

// A million times this still fits in an Int.
pub const max_loads = 1_000_000_000_000

pub type Loads = Int where 0 <= it <= max_loads
pub type TotalLoads = Int where 1 <= it <= max_loads
pub type Scripts = List<Host> where it.size <= 100

// Some loads of one page, in one release, on which the same scripts asked for the feature. Each
// load is in just one row. `used` counts those that got the feature, and `throttled` those that a
// throttle turned away.
pub data Row {
  page: Host,
  scripts: Scripts = [],
  release: Release,
  used: Loads,
  throttled: Loads = 0,
}

pub fn Row.asked(self) -> Int { @used + @throttled }

pub fn Row.any_host(self, is_wanted: fn(Host) -> Bool) -> Bool {
  is_wanted(@page) or @scripts.any(is_wanted)
}

pub type Rows = List<Row> where it.size <= 50_000

// `page_loads` counts all that were sampled, whether or not they asked for the feature.
pub data Sample { page_loads: TotalLoads, rows: Rows }
  where rows.sum(row => row.asked()) <= page_loads, "has more loads in its rows than page_loads"

pub Sample is Json

// The sample is shared, so that a whole week of them can be read without copying any.
pub data DaySample { day: time.Date, sample: Frozen<Sample> }
