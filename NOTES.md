# Notes

## Open questions

None.

## Rules that must always hold

1. A page load counts once, however many enrollments cover it.
2. No enrollment covers a shared hosting suffix on the team's list.
3. A small site's enrollments are never throttled while a larger site's are left at full use, however
   either divides its own. Of two sites that peak on the same day, the one with fewer loads has the
   smaller size, however small any sample is.
4. No enrollment, renewed or not, turns a feature on past the trial's last release.
5. Each renewal and each extension takes a piece of feedback, and no piece serves twice.
6. No day in the window is predicted to pass 80% of the ceiling, and nobody is throttled more than that
   takes. That holds straight after every change, so an enrollment has its right rate at once, and what
   an ended one frees is shared out at once.
7. The throttle goes by the samples that are saved, and not by the order in which they came. Deleting
   one, even the latest, leaves the throttle as if its day had never been sent. It changes no other
   day's measured figures, and nothing in any other trial.
8. Only the team runs trials, deletes samples and removes other people's accounts. No other site owner
   can see or change an owner's enrollments, and removing an account deletes nothing of any other's.
9. With the memory that README.md allows, the team can always send each day's sample, take back one with
   a wrong date, change a trial and remove an account. Owners can't prevent that by how many enrollments
   they make, how much feedback they send or how many of them write at once.

## Other rules

### Enrollments

- An owner needn't prove that a site is theirs, and several accounts may enroll the same one.
- Host names are ASCII, so international ones are sent as punycode. Case and a final dot are ignored.
  An IP address or a single label, such as `com`, can't be enrolled.
- A new enrollment starts at the current release by default, or with the trial if that's later. A
  span that's outside the trial, longer than a term or wholly past is refused, and not trimmed.
- An account may make 1,000 enrollments in a trial, counting those that have ended. It can't enroll
  the same kind and host twice unless the first was withdrawn or revoked.
- A suffix can't be enrolled as any kind, and nor can a domain above it. Sites below it can, and a
  script from another host still works on its pages. Listing a suffix revokes the enrollments that
  cover it, and removing it doesn't bring them back.
- Moving a trial's last release earlier cuts its enrollments short. Moving it back restores them.
- The current release is 1 until the team sets it, and may be set back to mend a mistake.
- Once an enrollment is withdrawn or revoked, its size isn't kept up to date.

### Feedback and renewal

- Feedback is any text that isn't blank, up to 10,000 bytes. Sending more in one term replaces it,
  and counts as a new piece even if the text is the same. It can be sent on an enrollment that has
  ended, and then serves for an extension.
- A renewal reaches one term past the current release, or the trial's last if that's sooner. It keeps
  the id and the first release. An expired enrollment can be renewed until the trial is over.
- An extension's two refusals come after `shared_suffix` and `already_enrolled`, and before
  `over_quota` and `trial_full`.

### Samples and the throttle

- Days are in UTC, and a future day's sample is refused. A day's second sample replaces its first.
  One for a day before the window is measured, and leaves the throttle alone.
- A sample with no rows is still a sampled day.
- Loads that no enrollment covers are reported as `uncovered`, and aren't in the share.
- Rates are rounded down.
- If small sites alone would pass 80% of the ceiling, they're throttled too, once every larger one is.
- The list of throttled sites is worked out for each page, and a cursor is a size and a name. So a site
  whose size changes between two pages may be on both, or on neither.

### Accounts and privacy

- The team can't ban anyone. A removed account's name is free to sign up with again.
- Closing or removing an account withdraws its enrollments, a trial at a time, and then deletes its
  feedback and them. They take up room until that's done.
- Only the team is shown an enrollment's size, but sizes aren't secret. An owner sees their rate,
  which for a throttled site is the trial's allowance divided by its size. Anyone may enroll any
  site, so whoever knows one throttled site's size can work out another's, often exactly. Full use
  shows that a site is within the allowance, and a change of rate can show that someone has enrolled.
- A token is public. Whoever has one can find out, by `/check`, its feature, what it covers, its rate
  and whether it has ended, but not whose it is or whether it has feedback.
