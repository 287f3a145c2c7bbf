# Browser Feature Trials

This is an HTTP service for a browser team that wants websites to try unfinished features, but wants to
stay free to change them. Site owners enroll for a few browser releases at a time. From the team's daily
samples of page loads, the service measures how much each feature is used, and throttles the largest
sites before too much of the web depends on it. It renews an enrollment only in return for feedback.

- A **trial** is the team's offer of one feature, from a first browser release to a last.
- A trial's **ceiling** is the largest share of all page loads that the team wants to use the feature.
  Throttling aims at 80% of it, which leaves room for growth until the next sample.
- A **site** is a group of hosts that's measured and throttled as one. Usually it's a domain and
  everything under it, so www.example.com and shop.example.com are both in the site example.com. The
  team lists *shared hosting suffixes*, such as pages.io, under which each name is a site of its own.
- A **term** is how many releases an enrollment lasts before its owner has to give feedback and renew
  it. It's 4 unless the team chooses otherwise.

## Trying it

Build the server, and start it. The two settings create an account for the team. It listens on
127.0.0.1:8080, and keeps its data in data/.

```sh
stet build
ADMIN_NAME=team ADMIN_PASSWORD='a long password' tmp/main
```

Then run this in another terminal. It needs curl 7.82 or later, and a server that has no data yet.

```sh
api=127.0.0.1:8080
field() { sed "s/.*\"$1\":\"\([^\"]*\)\".*/\1/"; }
call() { curl -s -w '\n' -H "Authorization: Bearer $1" -X "$2" "$api$3" --json "$4"; }
team=$(curl -s $api/login --json '{"name":"team","password":"a long password"}' | field token)
ann=$(curl -s $api/join --json '{"name":"ann","password":"another password"}' | field token)

# The team opens a trial with a ceiling of 0.5%, and Ann enrolls for releases 120 to 123.
call $team PUT /release '{"release":120}' >/dev/null
call $team POST /trials '{"feature":"portals","first_release":120,"last_release":126,"ceiling_ppm":5000}'
id=$(call $ann POST /trials/portals/enrollments '{"kind":"domain","host":"example.com"}' | field id)

# The team sends a day's sample, and then two browsers ask whether to turn the feature on.
call $team PUT /trials/portals/usage/2027-01-07 \
  '{"page_loads":1000000,"rows":[{"page":"www.example.com","release":120,"used":8000}]}'
curl -s -w '\n' "$api/check/$id?page=www.example.com&release=120&bucket=300000"
curl -s -w '\n' "$api/check/$id?page=www.example.com&release=120&bucket=700000"

# Three releases later, Ann gives feedback and renews.
call $team PUT /release '{"release":123}' >/dev/null
call $ann PUT /enrollments/$id/feedback '{"text":"It needs a way to cancel."}' >/dev/null
call $ann POST /enrollments/$id/renew ''
```

It prints these five lines, with a different `id` each time:

```text
{"feature":"portals","description":"","first_release":120,"last_release":126,"term_releases":4,"ceiling_ppm":5000,"window_days":1}
{"day":"2027-01-07","page_loads":1000000,"used":8000,"throttled":0,"uncovered":0,"share_ppm":8000}
{"feature":"portals","enabled":true,"reason":"granted"}
{"feature":"portals","enabled":false,"reason":"throttled"}
{"id":"06649cae0365f011a155278664be0ebf","feature":"portals","kind":"domain","host":"example.com","first_release":120,"last_release":126,"status":"active","has_feedback":false,"rate_ppm":500000}
```

Ann's site turns out to be 0.8% of page loads, which is twice the 0.4% that throttling aims at. So it
gets a rate of 500,000 in a million, and the browser whose random `bucket` is above that is turned away.
Her renewal stops at 126, the trial's last release.

## Routes

Bodies are JSON, and `?` marks a field that may be left out. A `_ppm` is in millionths. A list is
`{items, next}`, and takes `?limit=` and `?from=NEXT`. A garbled `from` isn't refused. The list just
starts again, so a client could read rows twice. An error is `{error, message}`.

| Who | Route | What it takes or does |
|-|-|-|
| Anyone | `POST /join`, `/login` | `{name, password}`. Returns a bearer `token` |
| | `GET /release`, `/trials`, `/trials/:feature`, `/suffixes`, `/healthz` | |
| A browser | `GET /check/:id?page=&script=&release=&bucket=` | Returns `{feature, enabled, reason}` |
| An owner | `POST /trials/:feature/enrollments` | `{kind, host, first_release?, last_release?}` |
| | `GET /enrollments`, `/enrollments/:id` | Their own, with `status` and `rate_ppm` |
| | `PUT /enrollments/:id/feedback` | `{text}` |
| | `POST /enrollments/:id/renew`, `/enrollments/:id/withdraw` | |
| | `POST /logout`, `DELETE /me` | Leaving takes `{password}`, ten minutes after a login |
| The team | `PUT /release` | `{release}`, the browser's current one |
| | `POST /trials` | `{feature, first_release, last_release, ceiling_ppm, term_releases?, description?, window_days?}` |
| | `PATCH /trials/:feature` | Any of the last five of those |
| | `PUT`, `DELETE /suffixes/:suffix` | Edits the list of shared hosting suffixes, which regroups sites |
| | `PUT /trials/:feature/usage/:day` | `{page_loads, rows: [{page, scripts?, release, used, throttled?}]}` |
| | `DELETE /trials/:feature/usage/:day` | Deletes that day's sample and figures. 204, or 404 if it has none |
| | `GET /trials/:feature/usage` | Each day's `share_ppm`, newest first |
| | `GET /trials/:feature/throttle` | `{day, full_use_up_to, expected_share_ppm, days}`. 404 until there's a sample |
| | `GET /trials/:feature/throttle/sites` | Each throttled site's `{site, sampled_loads, peak_day, rate_ppm}`, largest first and then by name |
| | `GET /trials/:feature/enrollments` | Each also has `owner`, its account's id |
| | `GET /trials/:feature/feedback` | |
| | `POST /enrollments/:id/revoke` | |
| | `DELETE /accounts/:id` | Removes an account. One of the team's gets 409 `team_account` |

## How it works

### Enrollments

An enrollment's `kind` is `host`, `domain` (with its subdomains) or `script` (any page that embeds a
script from that host). It lasts at most a term, until it's renewed. The site serves its `id` to
browsers as a token. An enrollment is *live* until its owner withdraws it or the team revokes it, even
if it has expired. A trial may have 100,000, counting those that have ended, and then refuses more with
409 `trial_full`.

### Samples and the window

A sample's `page_loads` is all the loads that were sampled that day. Each one that asked for the feature
belongs in one row, with its page's host and the hosts of all the scripts that asked. `used` counts
those that got the feature, and `throttled` those that a throttle turned away. A sample may have 50,000
rows, 100 scripts in a row, and 16 MiB in all. One page that isn't a host name, such as `[::1]`, refuses
the whole sample with 400, so leave such rows out.

A sample is measured against the enrollments that exist when it arrives, less any that were withdrawn or
revoked before its day. The day's share is the `used` loads that they cover, rounded up.

The throttle goes by the samples in the trial's *window*. That's the `window_days` calendar days, from 1
to 7, that end on the latest day with a sample, so it doesn't move with the clock. Days without a sample
are skipped. The window is 1 day by default, so a quiet Sunday lifts the throttle just before a busy
Monday, which can then pass the ceiling. Choose 7 if use varies through the week, since the window then
always has last week's busy days. The cost is that a site stays throttled for a week after one spike.

A late or replaced sample for a day in the window changes the throttle at once. So does a change to
`window_days`, and a wider window counts the samples that were sent while it was narrower.

Deleting a sample makes its day one without a sample, at once, and it can be sent again. If it was the
latest, the window moves back to end on the latest that's left, however long ago that was. If none is
left, the throttle gets 404 and every site has full use.

### Sites and their sizes

A host's site is the longest listed suffix that it's strictly below, plus one label. With no such
suffix, it's the host's last two labels. An enrollment belongs to its host's site, whatever its kind or
owner. Listing or removing a suffix regroups sites at once, in every trial.

A site's count for a day is how many loads in that sample asked for the feature with their page or any
script in that site, in any release, enrolled or not. Each count in the window is multiplied by the
largest `page_loads` in the window, divided by its own day's, and rounded up. The largest result is the
site's *size*, which the team sees as `sampled_loads`. `full_use_up_to` is on the same scale. A site's
`peak_day` is the latest day that gave its size.

That grouping has three limits:

- One owner's separate domains, such as big.com and big.org, are separate sites.
- Everything under a suffix that isn't listed, such as co.uk, is one site until the team lists it.
- A page gets the best rate of the enrollments that cover it. So a throttled site's pages can get the
  feature through scripts from many small sites, and a sample can't show whether those have one owner.
  Their loads still count toward the 80% below, so other sites are cut instead. The team can look for
  such scripts in its samples, and revoke their enrollments, or remove the account that's their `owner`.
  If they share a listed suffix, removing it makes them one site, along with everything else under it.

### Throttling

Throttling begins once any day of the window, replayed by itself against today's live enrollments, would
pass 80% of the ceiling. Sites over a common allowance, `full_use_up_to`, are cut down to it, and the
rest are left alone, so all of a site's live enrollments in a trial have one rate. Each browser keeps
one random `bucket` from 0 to 999,999, and gets the feature if that's below the enrollment's `rate_ppm`.
The throttle's `days` has a `{day, expected_share_ppm}` for each sampled day of the window, newest
first, and its own `expected_share_ppm` is the highest of those.

### Feedback

A renewal needs feedback on the enrollment's current term. So that enrolling again is no way around
that, feedback is owed by a whole site, going by the suffix list at the time of the request. In a trial,
an account *holds* a release for a site if any of its enrollments in that site, even one that has ended,
has the release in its span.

- An account's first enrollment in a site needs no feedback. Nor does one that has only releases that it
  holds there. So if `last_release` is left out and the first release is held, the span stops before the
  first one that isn't.
- Any other is an *extension*. It needs unused feedback on the current term of one of the account's
  enrollments in that site and trial, or it gets 409 `overlap_needs_feedback`. Like a renewal, it may
  reach at most a term past the current release, or it gets 409 `too_early`.
- An extension uses up the feedback of the first-made enrollment that has any. That one then shows
  `has_feedback` false, and can't be renewed until its owner sends more, which replaces the text. The
  team can still read used feedback. A refusal uses nothing up.

A new account, or another site, still starts afresh and owes nothing.

### Accounts

Removing an account frees its room in every trial. It's signed out at once, and the rest is as when an
owner closes their own: its enrollments and feedback go just after the reply, and throttles are chosen
again. Days that were already measured keep their figures.

The team's last account can close itself. Starting the server with a new `ADMIN_NAME` gives the team
another account, then or at any other time. A name that has been used before won't do.

## What's proved, and what's only tested

`stet prove` checks the proofs, which hold for every input. Most are about the saved data, after any
requests to a server that started empty, so a route that's added later has to prove them too. Those
that begin with † are about just the function that today's route calls.

### The brief's four rules

1. **A page load counts once.** † It's proved that each of a sample's loads counts exactly once if any
   enrollment covers it, that those counts are saved for the day, and that the share is worked out from
   them. Which pages each kind of enrollment covers is only tested.
2. **No enrollment covers a listed suffix.** That's proved of every live enrollment, and one that has
   been withdrawn or revoked is never live again. That each host has just one spelling is only tested.
3. **Small sites are throttled last.** It's proved that each live enrollment has its site's size, once
   its trial has a sample. So a site's enrollments have one rate, and no smaller site's have a lower
   one. This is about enrollments: a throttled site's pages can still get the feature through others'
   scripts.
4. **Renewal never passes the trial's last release.** It's proved that no enrollment is made or renewed
   past it. † Nor does a browser get the feature past it, even if the team ends the trial sooner.

### Also proved

**The throttle**

- If any day of the window came again, the live enrollments' rates would let through at most 80% of the
  ceiling, and any higher allowance would pass that on one of those days. A busier day can still pass
  it.
- Of two sites that peak on the same day, the one with fewer loads that day has the smaller size.
- † Each day's expected share is what the rates would let through, rounded up.
- † A browser gets the feature exactly when its token's enrollment is live and covers the page, the
  release is in its span and not past the trial's last, and the bucket is below the rate. That's the
  same rate that the owner is shown.

**Samples**

- The window ends on the latest day whose sample is saved, and has every saved sample for its days.
- † Sending a sample saves it, and every other day keeps the one that it had. The latest week of samples
  is the same whichever of two days arrives first.
- † Deleting a day removes its sample and its figures. It changes no other day's, and no other trial's
  sizes or throttle. A trial that's left with no sample has no throttle, and all its sizes are 0.

**Enrollments and feedback**

- No enrollment is added to a trial that has 100,000. None changes its owner, trial, kind or host, or
  loses a release, except while the team has the trial end sooner.
- A new enrollment lasts at most a term. A renewal or an extension reaches at most a term past the
  current release.
- A renewal needs unused feedback on its current term, and feedback can't be saved ahead for a later
  one.
- An extension uses up feedback on one of the account's enrollments in that site and trial, and the same
  change renews or adds no other. † Any other new enrollment needs none. Neither that nor a refused one
  uses any up.
- Used feedback keeps its text and stays used, until a request of its owner's saves feedback again, or
  it's deleted. Which requests can do those two things isn't proved.
- † Listing a suffix puts it on the list, and changes no enrollment that doesn't cover it.

**Who may do what**

- Only the team edits trials, suffixes, samples and the release. An enrollment is edited only by its
  owner or the team, and its feedback only by its owner.
- Either is deleted only in a change that's made for its owner, and an account can't delete one
  enrollment and keep another.
- † `GET /enrollments/:id` shows an owner each of their own enrollments and no other, and never an
  `owner` or a `sampled_loads`. Others' enrollments and feedback make no difference to it, except
  through the throttle, whose rates can give a size away (see NOTES.md).

The proofs cover calls that return, so a valid request can still be refused for lack of memory or time.
They trust the store and the sign-in, and take data from an earlier build to keep the rules.

### Checked as the server runs

Every change is also checked against the rules on who edits or deletes what, suffixes, endings, spans,
used feedback and a trial's enrollment limit. Extensions, the window, sizes and the 80% have no such
second check. `GET /enrollments` shows an owner only their own, because each row's owner is checked on
every call. It never has an `owner` or a `sampled_loads` either.

### Only tested

- **That a valid request is accepted, and does what was asked.** That includes which piece of feedback
  an extension uses, that the team can still read it, and where a span stops if `last_release` is left
  out. It's also only tested that deleting a day with no sample gets 404, and that a refusal deletes
  nothing.
- **What the handlers pass on and send back.** That's the real caller and inputs, all of the JSON, the
  expected shares as they're saved, and the list of throttled sites with its order, dates and pages.
- **The rest of privacy.** The team's lists are closed to owners, an owner's list is complete, and no
  other reply says whose a token is or whether it has feedback.
- **Removing accounts.** Only the team can remove someone else's, which the sign-in library checks on
  every call. It's signed out at once, and clearing up runs to its end.
- **Memory and time.** The team can send and delete samples with the memory that's allowed below,
  however much feedback there is. A crowd of owners doesn't hold it up, and a write that's refused its
  turn changes nothing. A request gets its 60 s, where the proof says only that no route has less time
  than CPU time.
- **Crashes, races and upgrades,** and that a start puts every trial's throttle right.

`stet test --thorough --scripts` runs the tests, and the scripts in test/. The tests include drawn
histories of requests, which src/fairness.tests checks against an exact model. The scripts in slow/ try
the largest trials and samples, and each says what it does at its top. They can take minutes, so run
them by hand:

    stet build
    PROGRAM=tmp/main DATA=$(mktemp -d) PORT=8099 URL=http://127.0.0.1:8099 stet run slow/flood.stet

## For operators

The server listens on `HOST` and `PORT` (127.0.0.1:8080), and keeps its data in the folder `DATA`
(data/). When you deploy it, set `HOSTS` to the names that it's called by.

### Memory and disk

Every trial keeps its latest week of samples in memory, whatever its window, and even once it's over.
Older ones are *archived* on disk until they're deleted, so the disk's use grows with each day. Feedback
is on disk too, and everything else is in memory. Samples can be refused once either is full, so allow
this much for each full trial, of 100,000 enrollments:

| | Measured, with the longest hosts and feedback | Allow |
|-|-|-|
| Memory (`STET_MEMORY`), with small samples | 140 MB, however much feedback there is | 512 MB |
| Memory, with a week of samples of 50,000 short rows | 300 MB while one is sent or deleted | 512 MB |
| Memory, with a week of the largest samples | 2.4 GB while another arrives, and 3 GB while the whole week is archived | 4 GB |
| Disk for feedback | 1 GB for each term's | 3 GB for each term |
| Disk for each archived sample | 1.4 MB with 50,000 short rows. The largest are sent as 16 MiB | 3 times that |
| Disk for the rest, with a week of the largest samples | 1 GB | 2 GB |

The disk needs its margin because what's replaced or deleted takes room until its files are merged or
rewritten.

### Time

Choosing a throttle goes through every sample in the window, and other writes wait meanwhile. These
times are for a full trial with a window of 7:

| Each day's sample | Sending one | Changing the trial, or a sampled site's enrollment or suffix | Starting |
|-|-|-|-|
| 50,000 short rows | 1.4 s | 1 s | 2 s |
| The largest, full of scripts | 3 to 5 s | 1 to 3 s | 4 s |
| The largest, with 119 enrolled domains over each page | 7 s | 6 s | 7 s |

Deleting a day in the window takes about as long as sending one, and up to 8 s if a whole week of the
largest samples comes back from the archive.

A page of throttled sites takes 0.1 to 0.3 s. **A request has 60 s by the clock,** including any wait
for other writes. Past that, a write gets 503 and changes nothing.

**The team goes first.** Owners who enroll, renew, withdraw or give feedback wait in a line of their
own, and at most two of those changes are ever ahead of one of the team's. An owner whose turn doesn't
come in 30 s gets 503 `unavailable`. The line holds up to 384 requests for each 512 MB of memory, and
the next gets 429 `too_many`. Neither changes anything, so the request can be sent again.

Listing or removing a suffix has to share its 60 s among all the trials that it regroups, which is
enough for about ten at the table's slowest. If it's refused, set `window_days` to 1 in the heaviest
trials, send it again, and then widen each window. No sample is lost, but meanwhile those trials are
throttled by their latest day alone.

Clearing up after an account may use only 10 s of CPU time for each trial. If a slow machine can't do
that, narrow the window until the account's enrollments have gone.

### Upgrading from an earlier build

- Take a backup first, since an earlier build can't open the data once this one has started on it.
- If the saved sizes or throttles aren't the ones that today's rules call for, they're put right as the
  server starts, before it takes a request. The first start on an earlier build's data may save every
  size afresh. If that fails because memory is full, raise `STET_MEMORY` and start it again.
- Earlier builds threw away the rows of older samples. They kept a trial's latest week, or before there
  were windows, its latest day. A day without its rows keeps its figures in the usage list, and can be
  deleted. But until the team sends it again, a wider window doesn't count it, the window can't move
  back onto it, and what's proved of the window, sizes and the 80% leaves it out. So if a deletion
  leaves only such days, nobody is throttled.
