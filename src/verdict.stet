// Whether an enrollment turns its feature on for one page load.
import json { Json }
import ./enrollment { Enrollment }
import ./host { Host }
import ./releases { Release }
import ./sample { million }
import ./throttle { Rate }
import ./trial { Trial }

// A number that a browser draws once and keeps, so that a throttled feature doesn't come and go,
// and a page with several tokens doesn't get several chances.
pub type Bucket = Int where 0 <= it < million

pub data PageLoad { page: Host, scripts: List<Host>, release: Release, bucket: Bucket }

pub type Verdict = granted | ended | wrong_site | wrong_release | throttled
pub Verdict is Json

pub fn decide(trial: Trial, row: Enrollment, rate: Rate, load: PageLoad) -> Verdict {
  claim (result is :granted)
    == (row.ending is none
      and row.scope.covers(load.page, load.scripts)
      and row.span.first <= load.release <= row.span.last
      and load.release <= trial.span.last
      and load.bucket < rate)

  if not row.is_live() { return :ended }
  if not row.scope.covers(load.page, load.scripts) { return :wrong_site }
  span = row.span_in(trial) else return :wrong_release
  if not span.has(load.release) { return :wrong_release }
  if load.bucket < rate { :granted } else { :throttled }
}
