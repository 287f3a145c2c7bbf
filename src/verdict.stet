// Whether an enrollment turns its feature on for one page load.
import json { Json }
import ./enrollment { Enrollment }
import ./host { Host }
import ./releases { Release }
import ./trial { Trial }

pub data PageLoad { page: Host, scripts: List<Host>, release: Release }

pub type Verdict = granted | ended | wrong_site | wrong_release
pub Verdict is Json

pub fn decide(trial: Trial, row: Enrollment, load: PageLoad) -> Verdict {
  claim (result is :granted)
    == (row.ending is none
      and row.scope.covers(load.page, load.scripts)
      and row.span.first <= load.release <= row.span.last
      and load.release <= trial.span.last)

  if not row.is_live() { return :ended }
  if not row.scope.covers(load.page, load.scripts) { return :wrong_site }
  span = row.span_in(trial) else return :wrong_release
  if not span.has(load.release) { return :wrong_release }
  :granted
}
