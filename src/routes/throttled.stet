// The route by which the team sees which sites are throttled.
import json { Json }
import time
import server/http { Request, Staff }
import server/store
import server/verbs { Verbs }
import ./limits
import ./paging { Page, Paging }
import ../access
import ../sample { million }
import ../site { site_of }
import ../site_sizes
import ../state { database, names_in, State }
import ../throttle { rate_for }
import ../trial { Feature }

pub fn add_routes(edit router: http.Router<Text>) {
  // Each page goes through all of the trial's enrollments.
  router.with(limits.heavy, group => { group.read("GET /trials/:feature/throttle/sites", list) })
}

data SiteView is Json { site: Text, sampled_loads: Int, peak_day: time.Date, rate_ppm: Int }

// Its keys are the feature, the size negated and the site, so the largest comes first. It's a table
// so that it's paged as the other lists are.
type Ranking = store.Table<(Text, Int, Text), SiteView, store.Unsaved>

fn throttled_sites(state: State, feature: Str) -> Ranking {
  var ranking: Ranking = store.Table()
  throttle = state.throttles.get(feature) else return ranking
  suffixes = names_in(state.suffixes)
  for entry in state.enrollments.all_with_key(it => it.feature, feature) {
    row = entry.value()
    if not row.is_live() { continue }
    size = site_sizes.stored_size(state, feature, entry.key())
    rate_ppm = rate_for(size.loads, throttle.allowance)
    if rate_ppm == million { continue }

    site = site_of(row.scope.host, suffixes)
    peak_day = throttle.days[size.peak].day
    ranking.put((feature, -size.loads, site), SiteView {
      site,
      sampled_loads: size.loads,
      peak_day,
      rate_ppm,
    })
  }

  ranking
}

fn list(_: Staff<Text>, request: Request, feature: Feature, wanted: Paging) -> Page<SiteView> {
  database.read(request, state => {
    _ = access.known_trial(state, feature)
    ranking = throttled_sites(state, feature)
    Page(ranking.all().under(feature).page<SiteView>(wanted.from, wanted.limit, (_, site) => site))
  })
}
