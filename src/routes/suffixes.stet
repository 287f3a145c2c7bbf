// The routes for the team's list of shared hosting suffixes, under which unrelated people have
// their sites.
import json { Json }
import server/http { Anyone, Request, Response, Staff }
import server/verbs { Verbs }
import ./limits
import ./paging { Page, Paging }
import ../budget
import ../host { Host }
import ../state { database }

pub fn add_routes(edit router: http.Router<Text>) {
  router.read("GET /suffixes", list)

  // These may go through every trial's samples.
  router.with(limits.heavy, group => {
    group.write("PUT /suffixes/:suffix", add)
    group.write("DELETE /suffixes/:suffix", remove)
  })
}

data SuffixView is Json { suffix: Host, listed_at: Moment }

fn list(_: Anyone, request: Request, wanted: Paging) -> Page<SuffixView> {
  database.read(request, state => {
    rows = state.suffixes.all()
    Page(rows.page(wanted.from, wanted.limit, (suffix, at) => SuffixView { suffix, listed_at: at }))
  })
}

data Listed is Json { suffix: Host, revoked_enrollments: Int }

fn add(caller: Staff<Text>, request: Request, suffix: Host) -> Response {
  database.write(request, caller, (state, tx) => {
    before = copy state.suffixes
    revoked_in = state.list_suffix(suffix, tx.now)
    budget.regroup_sites(edit state, suffix, before, revoked_in)
    http.json_of(200, Listed { suffix, revoked_enrollments: revoked_in.size })
  })
}

fn remove(caller: Staff<Text>, request: Request, suffix: Host) -> Response {
  database.write(request, caller, (state, _) => {
    before = copy state.suffixes
    state.suffixes.remove(suffix)
    budget.regroup_sites(edit state, suffix, before)
    http.empty(204)
  })
}
