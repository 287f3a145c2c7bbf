# Reviews

## 2027-01-08, at d8efd17

I found two bugs. Both are refusals at the memory that README.md says to allow, in a full trial with
the longest hosts. I saw no lost data, and no figure or rate that breaks the documented rules.

### What I tried

All of it was over HTTP, on the built server.

- 10,800 random steps over three trials, against a model of README.md's rules: samples, 2,580 deletions,
  enrollments, withdrawals, suffixes, changes to trials and 237 kills. Dates ran from the year 1 to today.
  Every usage list, throttle, size, rate and list of sites matched.
- Deleting as an owner, as a stranger, with odd dates, with a repeated idempotency key, from 16 callers at
  once, and while other samples arrived. A kill during a large deletion left it whole or not done.
- Deleting from the data of two earlier builds, eed4a54 and 121ec59.
- 400 days of 50,000 short rows, and 32 and 120 days of two kinds of the largest samples, deleted again
  from the latest back. Each day came back from the archive with the right size.
- A trial of 99,000 with the largest samples and 4 GB. Wrong dates could be taken back, and the team's
  writes got through a flood of enrollments within 9 s. Of seven samples sent at once, six were refused
  for memory, which I took as the server holding off callers.

### Bugs

Both start with `STET_MEMORY=512M`, which README.md allows for a full trial with the longest hosts and a
week of samples of 50,000 short rows. At release 120, open trial `p` for 120 to 130, with a ceiling of
5,000 ppm and a window of 7. Have 100 accounts enroll 100,000 hosts, of kind `host`. For N from 0 to
99,999, each is four labels of 58 `a`s and then `sN.com`. Strangers can do that. Neither bug showed with
short hosts (`www.sN.com`).

**1. A sample under the wrong date is accepted, and then can't be deleted.**

- Input: a sample has `page_loads` 1,000,000, and for N from 0 to 49,999 the row
  `{"page":"sN.com","scripts":["cdn.widgets.com"],"release":120,"used":15}`. That's about a quarter of the
  16 MiB limit. Send it for each day from 2025-01-01 to 2025-01-10, one at a time, and then for 2026-01-01.
  All get 200. Then send `DELETE /trials/p/usage/2026-01-01`.
- Right answer: 204, with the window back on 2025-01-10. This is the mistake that the route is for, and
  the server held and throttled by that same week one request earlier.
- What it did: 507 `over_memory`, "ask for less at a time", in three runs of three. It did the same 40 s
  later, and after a restart. The wrong day stayed in the usage list and alone decided the throttle, even
  after 2025-01-11 was sent.
- The deletion did pass with the window set to 1, with 768 MB, or with no script in the rows.

**2. Daily samples of 50,000 short rows sometimes get 500.**

- Input: from 2025-01-01, send ten days' samples, one at a time and 2 s apart. Each has `page_loads`
  1,000,000 and 50,000 rows of `{"page":"sN.com","release":120,"used":15}`. N runs from 0 to 49,999 on odd
  dates, and from 50,000 to 99,999 on even ones, so the week has every enrolled site.
- Right answer: 200 for each. README.md gives 220 MB for this, and rule 8 in NOTES.md says that no trial
  has so many enrollments that the team can't send its samples.
- What it did: the third and seventh got 500 `unsure`, "this needs more than a request's memory limit of
  402653184 bytes: it may have been done". In a run with `used` from 1 to 15, the sixth and seventh did.

### For the owner to decide

README.md or NOTES.md allows each of these, but each could hurt a user. I saw them all. Samples have
1,000,000 page loads unless it says otherwise, and the ceiling is 5,000 ppm.

1. **After an upgrade, a deletion can leave the wrong throttle, with no warning.** This is NOTES.md's open
   question. Send build eed4a54 November 1 (a.com 8,000 and b.com 1,000) and a wrong December 1. Upgrade,
   and delete December 1. The usage list has 9,000 ppm, but a.com has full use where 375,000 is due.
   - If a sample for the January before is then sent, the throttle goes by that one. With a.com at 80,000
     there, it was cut to 37,500, though the usage list has a later day.
   - It needs no wrong date. Send the old build eight days in a row, with the first at 9,000 ppm and the
     next six quiet. Upgrade, and delete the eighth. The first is in a window of 7 again, but isn't counted.
2. **A tiny latest sample makes small sites as large as big ones.** With a window of 7, a.com at 8,000 has
   rate 375,000, and b.com at 1,000 has full use. Send `{"page_loads":1,"rows":[]}` for the next day, as a
   placeholder. Both sizes round up to 1, and both sites get 444,444.
3. **A stranger can lower a site's rate by enrolling other people's sites.** a.com had full use at 3,000
   loads. A new account enrolled nine sites that had each asked 3,000 times, and a.com fell to 121,212.
4. **New accounts avoid feedback.** Two of them enrolled a.com for 124 to 127 and 128 to 130, at release
   120. So it had the whole trial at once.
5. **Feedback can be empty, or be taken back.** A zero-width space (U+200B) earned a renewal, and replaced
   a real report that an extension had used. Closing an account deletes its feedback too.
6. **Grouping can throttle a small site first.** With co.uk unlisted, tiny.co.uk (10 loads) shared the rate
   374,531 with big.co.uk (8,000), while mid.com (1,000) had full use. One owner's big.com and big.org
   (1,200 each) had full use, while mid.com (2,000) had 800,000.
7. **Rates give sizes away.** A stranger enrolled sites of 8,000 and 5,000 loads, and was shown 250,000 and
   400,000. Knowing either size gives the other.
8. **Sending a past day again can change its share.** The same sample measured 11,000 ppm, and then 9,000
   once an owner had closed their account.
9. **The default window of 1 forgets a busy day.** One quiet day lifted the throttle that a day of
   9,000 ppm had called for.
