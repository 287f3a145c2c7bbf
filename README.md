# Browser Feature Trials

An HTTP service that lets websites try experimental browser features for a span of releases. It
measures each feature's share of page loads from daily samples, throttles the largest sites as
that nears the trial's ceiling, and renews an enrollment only in return for feedback.

## Running it

    stet build
    ADMIN_NAME=team ADMIN_PASSWORD='a long password' tmp/main

Those two settings create an account for the browser team. To add another, start it with a new name.
It listens on `HOST` and `PORT` (127.0.0.1:8080), and keeps its data in the folder `DATA` (data/).
When you deploy it, set `HOSTS` to the names that it's called by.

```sh
api=127.0.0.1:8080
field() { sed "s/.*\"$1\":\"\([^\"]*\)\".*/\1/"; }
call() { curl -s -w '\n' -H "Authorization: Bearer $1" -X "$2" "$api$3" --json "$4"; }
team=$(curl -s $api/login --json '{"name":"team","password":"a long password"}' | field token)
ann=$(curl -s $api/join --json '{"name":"ann","password":"another password"}' | field token)

# The team opens a trial with a ceiling of 0.5%, and Ann enrolls for releases 120 to 123.
call $team PUT /release '{"release":120}'
call $team POST /trials '{"feature":"portals","first_release":120,"last_release":126,"ceiling_ppm":5000}'
id=$(call $ann POST /trials/portals/enrollments '{"kind":"domain","host":"example.com"}' | field id)

# Her site turns out to be 0.8% of page loads, so half of the browsers are turned away.
call $team PUT /trials/portals/usage/2027-01-07 \
  '{"page_loads":1000000,"rows":[{"page":"www.example.com","release":120,"used":8000}]}'
curl -s -w '\n' "$api/check/$id?page=www.example.com&release=120&bucket=700000"

# Feedback earns her a renewal, which stops at the trial's last release.
call $team PUT /release '{"release":123}'
call $ann PUT /enrollments/$id/feedback '{"text":"It needs a way to cancel."}'
call $ann POST /enrollments/$id/renew ''
```

## Routes

Bodies are JSON, and `?` marks a field that may be left out. A `_ppm` is in millionths. A list is
`{items, next}`, and takes `?limit=` and `?from=NEXT`. An error is `{error, message}`.

| Who | Route | What it takes or does |
|-|-|-|
| Anyone | `POST /join`, `/login` | `{name, password}`. Returns a bearer `token` |
| | `GET /release`, `/trials`, `/trials/:feature`, `/suffixes`, `/healthz` | |
| A browser | `GET /check/:id?page=&script=&release=&bucket=` | Returns `{feature, enabled, reason}` |
| An owner | `POST /trials/:feature/enrollments` | `{kind, host, first_release?, last_release?}` |
| | `GET /enrollments`, `/enrollments/:id` | Their own, with `status` and `rate_ppm` |
| | `PUT /enrollments/:id/feedback` | `{text}` |
| | `POST /enrollments/:id/renew`, `/enrollments/:id/withdraw` | |
| | `POST /logout`, `DELETE /me` | Leaving takes `{password}`, ten minutes after a login |
| The team | `PUT /release` | `{release}`, the browser's current one |
| | `POST /trials` | `{feature, first_release, last_release, ceiling_ppm, term_releases?, description?}` |
| | `PATCH /trials/:feature` | Any of the last four of those |
| | `PUT`, `DELETE /suffixes/:suffix` | Edits the list of shared hosting suffixes, which regroups sites |
| | `PUT /trials/:feature/usage/:day` | `{page_loads, rows: [{page, scripts?, release, used, throttled?}]}` |
| | `GET /trials/:feature/usage` | Each day's `share_ppm`, newest first |
| | `GET /trials/:feature/throttle` | The size at which throttling starts. 404 until there's a sample |
| | `GET /trials/:feature/enrollments`, `/trials/:feature/feedback` | |
| | `POST /enrollments/:id/revoke` | |

**Enrollments.** The `kind` is `host`, `domain` (with its subdomains) or `script` (any page that
embeds a script from that host). An enrollment lasts a term, which is 4 releases by default. The site
serves its `id` to browsers as a token.

**Samples.** `page_loads` is all the loads that were sampled that day. Each one that asked for the
feature belongs in one row, with its page's host and the hosts of all the scripts that asked. `used`
counts those that got the feature, and `throttled` those that a throttle turned away. A sample may
have 50,000 rows, 100 scripts in a row, and 16 MiB in all.

**Sites.** A host's site is the longest listed suffix that it's strictly below, plus one label. With
no such suffix, it's the host's last two labels. An enrollment belongs to its host's site, whatever
its kind or owner. A site's size is how many loads in the latest sample asked for the feature with
their page or any script in that site, in any release, enrolled or not. The team sees it as each live
enrollment's `sampled_loads`. Listing or removing a suffix regroups sites at once, in every trial.

That grouping has two limits. One owner's separate domains, such as big.com and big.org, are separate
sites. And everything under a suffix that isn't listed, such as co.uk, is one site until the team
lists it.

**Throttling** begins past 80% of the ceiling. Sites over a common allowance are cut down to it, and
the rest are left alone, so all of a site's live enrollments in a trial have one rate. Each browser
keeps one random `bucket` from 0 to 999,999, and gets the feature if that's below the enrollment's
`rate_ppm`.

## What's proved, and what isn't

Proved, for every input on which the code returns, and trusting the store:

- A sample's covered page loads each count exactly once, however many enrollments cover them.
- Whatever requests are made, no enrollment covers a listed suffix, unless it's been withdrawn or
  revoked. One that has stays that way, and turns nothing on.
- No enrollment has a lower rate than one of the same trial whose recorded size is larger.
- When a throttle is chosen, each live enrollment's recorded size becomes its site's, as defined
  above. So a site then has one rate, and no smaller site has a lower one.
- The sample's loads that a newly chosen throttle would let through are at most 80% of the ceiling.
- No route extends an enrollment without feedback on its current term, or past the trial's last
  release. A browser is never granted a feature past that release, even if it's been moved earlier.

Checked on every change: only the team edits trials, suffixes and samples, and an owner edits only
their own enrollments and feedback.

Only tested: picking the enrollments that a sample is measured against; reading the suffix list that
sites are grouped by; storing the allowance; choosing the throttle again when it should be, as for a
new suffix or an earlier build's data; that it cuts no more than it must; that enrolling a site again
doesn't skip feedback; that each host has one spelling; who may read what; the JSON that's read and
sent; and surviving crashes and races.
