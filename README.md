# Browser Feature Trials

An HTTP service that lets websites try experimental browser features for a span of releases. It
measures each feature's share of page loads from daily samples, throttles the largest sites as
that nears the trial's ceiling, and renews an enrollment only in return for feedback.

## Running it

    stet build
    ADMIN_NAME=team ADMIN_PASSWORD='a long password' tmp/main

Those two settings create an account for the browser team. To add another, start it with a new name.
It listens on `HOST` and `PORT` (127.0.0.1:8080), and keeps its data in the folder `DATA` (data/).
When you deploy it, set `HOSTS` to the names that it's called by.

Feedback and older samples are kept on disk, and everything else in memory. Samples can be refused once
either is full, so allow this much for each full trial, of 100,000 enrollments:

| | Measured, with the longest hosts and feedback | Allow |
|-|-|-|
| Memory (`STET_MEMORY`), with small samples | 140 MB, however much feedback there is | 512 MB |
| Memory, with a week of samples of 50,000 short rows | 300 MB while one is sent or deleted | 512 MB |
| Memory, with a week of the largest samples | 2.4 GB while another arrives, and 3 GB while the whole week is archived | 4 GB |
| Disk for feedback | 1 GB for each term's | 3 GB for each term |
| Disk for each archived sample | 1.4 MB with 50,000 short rows. The largest are sent as 16 MiB | 3 times that |
| Disk for the rest, with a week of the largest samples | 1 GB | 2 GB |

Every trial keeps its latest week of samples in memory, whatever its window, and even once it's over.
Older ones are archived on disk until they're deleted, so the disk's use grows with each day. It needs
its margin because what's replaced or deleted takes room until its files are merged or rewritten.
An earlier build can't open the data once this one has started on it, so take a backup first.
The first start on an earlier build's data saves every size afresh. If that fails because memory is
full, raise `STET_MEMORY` and start it again.

Choosing a throttle goes through every sample in the window, and other writes wait meanwhile. These
times are for a full trial with a window of 7:

| Each day's sample | Sending one | Changing the trial, or a sampled site's enrollment or suffix | Starting |
|-|-|-|-|
| 50,000 short rows | 1.4 s | 1 s | 2 s |
| The largest, full of scripts | 3 to 5 s | 1 to 3 s | 4 s |
| The largest, with 119 enrolled domains over each page | 7 s | 6 s | 7 s |

Deleting a day in the window takes about as long as sending one, and up to 8 s if a whole week of the
largest samples comes back from the archive.

A page of throttled sites takes 0.1 to 0.3 s. **A request has 60 s by the clock,** including any wait for
other writes. Past that, a write gets 503 and changes nothing.

**The team goes first.** Owners who enroll, renew, withdraw or give feedback wait in a line of their
own, and at most two of those changes are ever ahead of one of the team's. An owner whose turn doesn't
come in 30 s gets 503 `unavailable`. The line holds up to 384 requests for each 512 MB of memory, and
the next gets 429 `too_many`. Neither changes anything, so the request can be sent again.

Listing or removing a suffix has to share its 60 s among all the trials that it regroups, which is
enough for about ten at the table's slowest. If it's refused, set `window_days` to 1 in the heaviest
trials, send it again, and then widen each window. No sample is lost, but meanwhile those trials are
throttled by their latest day alone.

Clearing up after an account may use only 10 s of CPU time for each trial. If a slow machine can't do
that, narrow the window until the account's enrollments have gone.

```sh
api=127.0.0.1:8080
field() { sed "s/.*\"$1\":\"\([^\"]*\)\".*/\1/"; }
call() { curl -s -w '\n' -H "Authorization: Bearer $1" -X "$2" "$api$3" --json "$4"; }
team=$(curl -s $api/login --json '{"name":"team","password":"a long password"}' | field token)
ann=$(curl -s $api/join --json '{"name":"ann","password":"another password"}' | field token)

# The team opens a trial with a ceiling of 0.5%, and Ann enrolls for releases 120 to 123.
call $team PUT /release '{"release":120}'
call $team POST /trials '{"feature":"portals","first_release":120,"last_release":126,"ceiling_ppm":5000}'
id=$(call $ann POST /trials/portals/enrollments '{"kind":"domain","host":"example.com"}' | field id)

# Her site turns out to be 0.8% of page loads, so half of the browsers are turned away.
call $team PUT /trials/portals/usage/2027-01-07 \
  '{"page_loads":1000000,"rows":[{"page":"www.example.com","release":120,"used":8000}]}'
curl -s -w '\n' "$api/check/$id?page=www.example.com&release=120&bucket=700000"

# Feedback earns her a renewal, which stops at the trial's last release.
call $team PUT /release '{"release":123}'
call $ann PUT /enrollments/$id/feedback '{"text":"It needs a way to cancel."}'
call $ann POST /enrollments/$id/renew ''
```

## Routes

Bodies are JSON, and `?` marks a field that may be left out. A `_ppm` is in millionths. A list is
`{items, next}`, and takes `?limit=` and `?from=NEXT`. An error is `{error, message}`.

| Who | Route | What it takes or does |
|-|-|-|
| Anyone | `POST /join`, `/login` | `{name, password}`. Returns a bearer `token` |
| | `GET /release`, `/trials`, `/trials/:feature`, `/suffixes`, `/healthz` | |
| A browser | `GET /check/:id?page=&script=&release=&bucket=` | Returns `{feature, enabled, reason}` |
| An owner | `POST /trials/:feature/enrollments` | `{kind, host, first_release?, last_release?}` |
| | `GET /enrollments`, `/enrollments/:id` | Their own, with `status` and `rate_ppm` |
| | `PUT /enrollments/:id/feedback` | `{text}` |
| | `POST /enrollments/:id/renew`, `/enrollments/:id/withdraw` | |
| | `POST /logout`, `DELETE /me` | Leaving takes `{password}`, ten minutes after a login |
| The team | `PUT /release` | `{release}`, the browser's current one |
| | `POST /trials` | `{feature, first_release, last_release, ceiling_ppm, term_releases?, description?, window_days?}` |
| | `PATCH /trials/:feature` | Any of the last five of those |
| | `PUT`, `DELETE /suffixes/:suffix` | Edits the list of shared hosting suffixes, which regroups sites |
| | `PUT /trials/:feature/usage/:day` | `{page_loads, rows: [{page, scripts?, release, used, throttled?}]}` |
| | `DELETE /trials/:feature/usage/:day` | Deletes that day's sample and figures. 204, or 404 if it has none |
| | `GET /trials/:feature/usage` | Each day's `share_ppm`, newest first |
| | `GET /trials/:feature/throttle` | `{day, full_use_up_to, expected_share_ppm, days}`. 404 until there's a sample |
| | `GET /trials/:feature/throttle/sites` | Each throttled site's `{site, sampled_loads, peak_day, rate_ppm}`, largest first and then by name |
| | `GET /trials/:feature/enrollments` | Each also has `owner`, its account's id |
| | `GET /trials/:feature/feedback` | |
| | `POST /enrollments/:id/revoke` | |
| | `DELETE /accounts/:id` | Removes an account. One of the team's gets 409 `team_account` |

**Enrollments.** The `kind` is `host`, `domain` (with its subdomains) or `script` (any page that
embeds a script from that host). An enrollment lasts a term, which is 4 releases by default. The site
serves its `id` to browsers as a token. A trial may have 100,000, counting those that have ended, and
then refuses more with 409 `trial_full`.

**Removing an account** frees its room in every trial. It's signed out at once, and the rest is as when
an owner closes their own: its enrollments and feedback go just after the reply, and throttles are
chosen again. Days that were already measured keep their figures.

**Feedback is owed by a site** (see Sites, below), going by the suffix list at the time of the request.
In a trial, an account *holds* a release for a site if any of its enrollments in that site, even one
that has ended, has the release in its span.

- An account's first enrollment in a site needs no feedback. Nor does one that has only releases that
  it holds there. So if `last_release` is left out and the first release is held, the span stops
  before the first one that isn't.
- Any other is an *extension*. It needs unused feedback on the current term of one of the account's
  enrollments in that site and trial, or it gets 409 `overlap_needs_feedback`. Like a renewal, it may
  reach at most a term past the current release, or it gets 409 `too_early`.
- An extension uses up the feedback of the first-made enrollment that has any. That one then shows
  `has_feedback` false, and can't be renewed until its owner sends more, which replaces the text. The
  team can still read used feedback. A refusal uses nothing up.

A new account, or another site, still starts afresh and owes nothing.

**Samples.** `page_loads` is all the loads that were sampled that day. Each one that asked for the
feature belongs in one row, with its page's host and the hosts of all the scripts that asked. `used`
counts those that got the feature, and `throttled` those that a throttle turned away. A sample may
have 50,000 rows, 100 scripts in a row, and 16 MiB in all.

**The window** is the `window_days` calendar days, from 1 to 7, that end on the latest day with a sample.
Days without one are skipped. It's 1 by default, so a quiet Sunday lifts the throttle just before a busy
Monday, which can then pass the ceiling. Choose 7 if use varies through the week, since the window then
always has last week's busy days. The cost is that a site stays throttled for a week after one spike.

A late or replaced sample for a day in the window changes the throttle at once. So does a change to
`window_days`, and a wider window counts the samples that were sent while it was narrower. Of those
that an earlier build was sent, only the ones that it kept count, unless the team sends the others
again. It kept a trial's latest week, or before there were windows, its latest day.

**Deleting a sample** makes its day one without a sample, at once, and it can be sent again. If it was
the latest, the window moves back to end on the latest that's left, however long ago that was. If none
is left, the throttle gets 404 and every site has full use. A day that an earlier build measured can be
deleted even if its rows weren't kept, but the window can't move back onto it (see NOTES.md).

**Sites.** A host's site is the longest listed suffix that it's strictly below, plus one label. With
no such suffix, it's the host's last two labels. An enrollment belongs to its host's site, whatever
its kind or owner. Listing or removing a suffix regroups sites at once, in every trial.

A site's count for a day is how many loads in that sample asked for the feature with their page or any
script in that site, in any release, enrolled or not. Each count in the window is multiplied by the
largest `page_loads` in the window, divided by its own day's, and rounded up. The largest result is the
site's *size*, which the team sees as `sampled_loads`. `full_use_up_to` is on the same scale. A site's
`peak_day` is the latest day that gave its size.

That grouping has three limits:

- One owner's separate domains, such as big.com and big.org, are separate sites.
- Everything under a suffix that isn't listed, such as co.uk, is one site until the team lists it.
- A page gets the best rate of the enrollments that cover it. So a throttled site's pages can get the
  feature through scripts from many small sites, and a sample can't show whether those have one owner.
  Their loads still count toward the 80% below, so other sites are cut instead. The team can look for
  such scripts in its samples, and revoke their enrollments, or remove the account that's their `owner`.
  If they share a listed suffix, removing it makes them one site, along with everything else under it.

**Throttling** begins once any day of the window, replayed by itself against today's live enrollments,
would pass 80% of the ceiling. Sites over a common allowance, `full_use_up_to`, are cut down to it, and
the rest are left alone, so all of a site's live enrollments in a trial have one rate. Each browser
keeps one random `bucket` from 0 to 999,999, and gets the feature if that's below the enrollment's
`rate_ppm`. The throttle's `days` has a `{day, expected_share_ppm}` for each sampled day of the window,
newest first, and its own `expected_share_ppm` is the highest of those.

## What's proved, and what isn't

**Proved of the saved data,** after any requests to a server that started empty. A route that's added
later has to prove these too. They're in `State.rules`, src/feedback_rules.stet,
src/throttle_rules.stet and src/window.stet.

- No enrollment is added to a trial that has 100,000.
- No live enrollment covers a listed suffix. One that's been withdrawn or revoked is never live again.
- Once a trial has a sample, each live enrollment's recorded size and peak are its site's, as defined
  above. So a site's enrollments have one rate in a trial, and no smaller site's have a lower one.
- Of two sites that peak on the same day, the one with fewer loads that day has the smaller size,
  however small any sample is.
- If any day of the window came again, the loads that the live enrollments' rates would let through
  are at most 80% of the ceiling, as a share of that day's page loads. A busier day can still pass it.
- Any higher allowance would pass that 80% on one of those days.
- The window ends on the latest day whose sample is saved, and has every saved sample for its days,
  even one that had been archived.
- No enrollment is made or renewed past its trial's last release, or renewed without unused feedback
  on its current term. None changes its owner, trial, kind or host. None loses a release, except
  while the team has the trial end sooner.
- A new enrollment lasts at most a term, and a renewal reaches at most a term past the current
  release. Feedback can't be saved ahead for a later term.
- An extension reaches at most a term past the current release, and uses up feedback on one of the
  account's enrollments in that site and trial. The same change renews or adds no other enrollment.
- Used feedback keeps its text and stays used, until a request of its owner's saves feedback again, or
  it's deleted. That only sending feedback does the first, and only closing or removing the account
  does the second, isn't proved.
- An account can't delete one enrollment and keep another.
- Only the team edits trials, suffixes, samples and the release. An enrollment is edited only by its
  owner or the team, and its feedback only by its owner. Either is deleted only in a change that's
  made for its owner, so clearing up after one account deletes neither of another's.

**Proved of the functions that the routes call:**

- Each of a sample's loads counts exactly once if any enrollment covers it. That goes by the trial's
  enrollments when the sample arrives, less any that were withdrawn or revoked before its day. Those
  counts are saved for the day, and its share is the counted `used` loads, rounded up.
- Sending a sample saves it for its day, and every other day keeps the one that it had. The latest
  week of samples, which the window is taken from, is the same whichever of two days arrives first.
- Deleting a day removes its sample and its figures. Every other day keeps both, in every trial, and no
  other trial's sizes or throttle change. A trial that's left with no sample has no throttle, and all
  its sizes are 0.
- The expected share for each day of the window is what the rates would let through, rounded up.
- An enrollment that isn't an extension needs no feedback, and uses none up. Nor does a refused one
  use any up.
- Listing a suffix puts it on the list, and changes no enrollment that doesn't cover it.
- A browser gets the feature exactly when its token's enrollment is live and covers the page, the
  release is in that span and not past the trial's last, and its bucket is below the rate. That's the
  rate that the rules above are about, and the one that the owner is shown.
- `GET /enrollments/:id` shows an owner each of their own enrollments, and no other. Apart from
  through the throttle, nobody else's enrollment or feedback makes any difference to that reply, or
  to its refusal. `GET /enrollments` has only their own, because each row's owner is checked on every
  call. Neither has an `owner` or a `sampled_loads`, but rates can give a size away (see NOTES.md).

**Where the proofs stop.** They cover calls that return, so a valid sample or deletion can still be
refused for lack of memory or time. They trust the store and the sign-in,
and use the code's own definition of which pages each kind of enrollment covers, which is tested.

Data that an earlier build saved is taken to keep the rules, except that its sizes and throttles are
put right at the start. If that build threw a day's rows away, the rules on the window, sizes and the
80% leave that day out, though it's still in the usage list.

**Also checked at run time,** on every change: who edits or deletes what, and the rules on suffixes,
endings, spans, used feedback and a trial's enrollment limit. Extensions, the window, sizes and the
budget have no such second check.

**Only tested:**

- That a valid request is accepted, and does what was asked. That includes which piece of feedback an
  extension uses, that the team can still read it, and where a span stops if `last_release` is left
  out.
- That each handler passes the real caller and inputs to those functions, and the JSON that's read
  and sent, including `full_use_up_to` and `expected_share_ppm`.
- That the expected shares are saved as they were worked out.
- That deleting a day that has no sample gets 404, and that a refused deletion changes nothing.
- The list of throttled sites: which are on it, their order, their `peak_day` dates and its pages.
- That the team's lists are closed to owners, that an owner's list is complete, and that no other reply
  says whose a token is or whether it has feedback.
- That only the team can remove someone else's account, and that it's signed out at once. The sign-in
  library checks the caller's role on every call, and package.stet forbids the way around that.
- That the text of feedback doesn't take the memory that samples need (test/feedback_memory.stet).
- That the team can send and delete samples with the memory that's allowed above
  (test/sample_memory.stet).
- That a crowd of owners doesn't hold the team up, and that a write that's refused its turn changes
  nothing (src/routes/owners_line.tests and test/owners_line.stet).
- That a request really gets its 60 s. What's proved is only that no route has less time than CPU time.
- That the start goes through every trial, that clearing up after an account runs to its end, that each
  host has one spelling, and surviving crashes and races.

src/fairness.tests checks drawn histories of requests against an exact model. A plain `stet test` draws
only a few, so use `--thorough`. The gate doesn't run the scripts in slow/:

- flood.stet checks that the team can still run three full trials with the largest samples.
- week.stet sends a full trial eight days of the largest samples, twice, with 4 GB of memory. It
  also deletes days, which brings the archived ones back.
- feedback_memory.stet sends 400 MB of feedback to a server with 512 MB.
- long_hosts.stet sends a full trial two months of short rows with 512 MB, and takes back a wrong date.
- sample_memory.stet does that for ten days with 448 MB, and the hosts and rows that need the most.
- owners_line.stet runs a half-full trial while 250 accounts keep enrolling.
- many_trials.stet lists and removes a suffix that regroups 16 of the slowest trials.
- full_trial.stet fills a trial, and makes room by removing an account.

To run one:

    stet build
    PROGRAM=tmp/main DATA=$(mktemp -d) PORT=8099 URL=http://127.0.0.1:8099 stet run slow/flood.stet
