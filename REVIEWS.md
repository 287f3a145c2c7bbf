# Reviews

## 2027-01-08, at d8efd17

I found two bugs. Both are refusals at the memory that README.md says to allow, in a full trial with
the longest hosts. I saw no lost data, and no figure or rate that breaks the documented rules.

### What I tried

All of it was over HTTP, on the built server.

- 10,800 random steps over three trials, against a model of README.md's rules: samples, 2,580 deletions,
  enrollments, withdrawals, suffixes, changes to trials and 237 kills. Dates ran from the year 1 to today.
  Every usage list, throttle, size, rate and list of sites matched.
- Deleting as an owner, as a stranger, with odd dates, with a repeated idempotency key, from 16 callers at
  once, and while other samples arrived. A kill during a large deletion left it whole or not done.
- Deleting from the data of two earlier builds, eed4a54 and 121ec59.
- 400 days of 50,000 short rows, and 32 and 120 days of two kinds of the largest samples, deleted again
  from the latest back. Each day came back from the archive with the right size.
- A trial of 99,000 with the largest samples and 4 GB. Wrong dates could be taken back, and the team's
  writes got through a flood of enrollments within 9 s. Of seven samples sent at once, six were refused
  for memory, which I took as the server holding off callers.

### Bugs

Both start with `STET_MEMORY=512M`, which README.md allows for a full trial with the longest hosts and a
week of samples of 50,000 short rows. At release 120, open trial `p` for 120 to 130, with a ceiling of
5,000 ppm and a window of 7. Have 100 accounts enroll 100,000 hosts, of kind `host`. For N from 0 to
99,999, each is four labels of 58 `a`s and then `sN.com`. Strangers can do that. Neither bug showed with
short hosts (`www.sN.com`).

**1. A sample under the wrong date is accepted, and then can't be deleted.**

- Input: a sample has `page_loads` 1,000,000, and for N from 0 to 49,999 the row
  `{"page":"sN.com","scripts":["cdn.widgets.com"],"release":120,"used":15}`. That's about a quarter of the
  16 MiB limit. Send it for each day from 2025-01-01 to 2025-01-10, one at a time, and then for 2026-01-01.
  All get 200. Then send `DELETE /trials/p/usage/2026-01-01`.
- Right answer: 204, with the window back on 2025-01-10. This is the mistake that the route is for, and
  the server held and throttled by that same week one request earlier.
- What it did: 507 `over_memory`, "ask for less at a time", in three runs of three. It did the same 40 s
  later, and after a restart. The wrong day stayed in the usage list and alone decided the throttle, even
  after 2025-01-11 was sent.
- The deletion did pass with the window set to 1, with 768 MB, or with no script in the rows.

**2. Daily samples of 50,000 short rows sometimes get 500.**

- Input: from 2025-01-01, send ten days' samples, one at a time and 2 s apart. Each has `page_loads`
  1,000,000 and 50,000 rows of `{"page":"sN.com","release":120,"used":15}`. N runs from 0 to 49,999 on odd
  dates, and from 50,000 to 99,999 on even ones, so the week has every enrolled site.
- Right answer: 200 for each. README.md gives 220 MB for this, and rule 8 in NOTES.md says that no trial
  has so many enrollments that the team can't send its samples.
- What it did: the third and seventh got 500 `unsure`, "this needs more than a request's memory limit of
  402653184 bytes: it may have been done". In a run with `used` from 1 to 15, the sixth and seventh did.

### For the owner to decide

README.md or NOTES.md allows each of these, but each could hurt a user. I saw them all. Samples have
1,000,000 page loads unless it says otherwise, and the ceiling is 5,000 ppm.

1. **After an upgrade, a deletion can leave the wrong throttle, with no warning.** This is NOTES.md's open
   question. Send build eed4a54 November 1 (a.com 8,000 and b.com 1,000) and a wrong December 1. Upgrade,
   and delete December 1. The usage list has 9,000 ppm, but a.com has full use where 375,000 is due.
   - If a sample for the January before is then sent, the throttle goes by that one. With a.com at 80,000
     there, it was cut to 37,500, though the usage list has a later day.
   - It needs no wrong date. Send the old build eight days in a row, with the first at 9,000 ppm and the
     next six quiet. Upgrade, and delete the eighth. The first is in a window of 7 again, but isn't counted.
2. **A tiny latest sample makes small sites as large as big ones.** With a window of 7, a.com at 8,000 has
   rate 375,000, and b.com at 1,000 has full use. Send `{"page_loads":1,"rows":[]}` for the next day, as a
   placeholder. Both sizes round up to 1, and both sites get 444,444.
3. **A stranger can lower a site's rate by enrolling other people's sites.** a.com had full use at 3,000
   loads. A new account enrolled nine sites that had each asked 3,000 times, and a.com fell to 121,212.
4. **New accounts avoid feedback.** Two of them enrolled a.com for 124 to 127 and 128 to 130, at release
   120. So it had the whole trial at once.
5. **Feedback can be empty, or be taken back.** A zero-width space (U+200B) earned a renewal, and replaced
   a real report that an extension had used. Closing an account deletes its feedback too.
6. **Grouping can throttle a small site first.** With co.uk unlisted, tiny.co.uk (10 loads) shared the rate
   374,531 with big.co.uk (8,000), while mid.com (1,000) had full use. One owner's big.com and big.org
   (1,200 each) had full use, while mid.com (2,000) had 800,000.
7. **Rates give sizes away.** A stranger enrolled sites of 8,000 and 5,000 loads, and was shown 250,000 and
   400,000. Knowing either size gives the other.
8. **Sending a past day again can change its share.** The same sample measured 11,000 ppm, and then 9,000
   once an owner had closed their account.
9. **The default window of 1 forgets a busy day.** One quiet day lifted the throttle that a day of
   9,000 ppm had called for.

## 2027-01-09, at ff20c80

I looked where the review above didn't, and found two more bugs. In both, a valid request of the team's
is refused after 30 s. I saw no lost data, and no wrong figure. The program hasn't changed since that
review, and its bug 2 still shows.

### What I tried

All of it was over HTTP, on the built server, with four cores. Times were about half of README.md's.

- 15,000 random steps against a model of the rules on spans, feedback, extensions and renewals, with
  withdrawals, suffixes, changes to the trial and the release, and 65 kills. Everything matched.
- 150 races of renewals and an extension for one piece of feedback. It never served twice.
- Odd hosts, JSON, dates, names and feedback, other people's cursors and idempotency keys, 10^12 page
  loads, and a list of 10,000 suffixes.
- Upgrading from builds 5b0be58 and 6e3e829, with feedback and a closed account.
- A small store with each file cut short, altered or missing, and a second server on the same data. It
  either refused to start or had all its rows. I didn't damage feedback or archives that had been moved
  to files of their own.
- Filling 512 MB with samples and restarting, and removing an account with 40,000 enrollments.
- Many accounts writing at once, and suffixes that regroup many trials. `/check` stayed quick.

### Bugs

Both start at release 120, with trials for 120 to 130 that have a ceiling of 5,000 ppm and a window of 7.
Every sample has `page_loads` 1,000,000.

**1. Strangers who keep enrolling stop the team from sending samples.**

- Input: with `STET_MEMORY=4G`, 250 new accounts each enroll 200 of the hosts `s0.com` to `s49999.com` in
  trial `p`, of kind `host`. Send 2025-01-01 to 2025-01-07, each with the 50,000 rows
  `{"page":"sN.com","release":120,"used":15}`. Then each account enrolls `www.sN.com` for its own sites,
  one request at a time, going on to the next whatever the reply. Meanwhile the team sends the same
  sample for 2025-01-08.
- Right answer: 200, within seconds. It takes 0.6 s when nobody else is writing. The trial is only half
  full and no account is near a limit. Rule 8 in NOTES.md, and the list in src/main.stet of what must
  never happen, say that strangers can't enroll so much that the team can't send a sample.
- What it did: 503 `unavailable`, "it can't be done now", after 30 s, in six tries of six. The day wasn't
  saved until the strangers stopped, so the throttle stayed on the old samples. That took them about nine
  requests a second. Only 371 of those enrolled in 200 s, so they could have gone on for hours.
- It did the same with 500 accounts, and with 100 accounts that each had two requests open in a trial of
  99,000 long hosts. The team's login, and writes to other trials, then took about 30 s. It didn't show
  with 4 accounts of 32 open requests each.
- The 503 is the server library's. I count it because it's the team that's held off, by so few requests.

**2. A suffix is refused after 30 s, though README.md gives it 60 s.**

- Input: with `STET_MEMORY=12G`, open 12 trials. In each, enroll the host `x.host.com`, and the 119 domains
  `eve.com`, `a.eve.com` and so on, up to 118 `a.`s. Send each trial seven days' samples. Each has one row
  for `x.host.com` with `used` 8,000, and 49,999 for the longest of those domains with `used` 1. That's
  like the last row of README.md's table of times. Then send `PUT /suffixes/host.com` to the idle server.
- Right answer: 200, after about 35 s. Each trial takes 3 s, and README.md says that a request may use
  60 s of CPU time, "which a suffix has to share among all the trials that it regroups".
- What it did: 503 `unavailable` at 30.0 s, and the suffix wasn't listed. `PUT /suffixes/h11.host.com` did
  the same. A name like that took 11 s with 4 trials, and 24 s with 8. With 10, it passed in one run of two.
  At README.md's 6 s for each trial, about five would be enough to fail.

### For the owner to decide

These are beside the nine above. I saw them all.

1. **A big site can have full use while a smaller one is throttled, by dividing its loads among scripts.**
   With pages.net listed, enroll the 20 scripts `c0.pages.net` to `c19.pages.net`, and the hosts big.com and
   mid.com. Of 1,000,000 loads, big.com has 150 with each script, and mid.com has 2,000. At a ceiling of
   5,000 ppm, the team's list shows big.com (3,000) at 333,333. But `/check` grants every one of its loads
   by the scripts' tokens, while mid.com gets 500,000. NOTES.md gives a page the best of its rates, but
   its rule 3 and SPEC.md read as if this couldn't happen. Names under a hosting suffix are often free.
2. **Strangers can make a trial slower than README.md's table.** In a trial for 120 to 250, 500 accounts each
   enrolled bug 2's 119 domains, with different spans. Sending a sample like that bug's then took 17 s, and
   changing the trial 15 s. With 34 accounts, each took about 4 s.
3. **The team's last account can close itself.** A stranger then joined as `team`, with no rights, and a
   restart with the same `ADMIN_NAME` didn't bring the team's account back. It takes a new name. Also, no
   route changes a password or removes another of the team's accounts, so a leaked one can't be shut out
   by the others.
4. **One odd page loses a day's sample.** A row whose `page` is `[::1]`, or isn't ASCII, gets 400 for the
   whole sample. The reply does name the row.
5. **A garbled `from` starts a list again,** with 200 and no warning, so a client may read rows twice.
