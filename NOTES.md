# Notes

## Open questions

None.

## Rules that must always hold

1. A page load counts once, however many enrollments cover it.
2. No enrollment covers a shared hosting suffix on the team's list.
3. A small site's enrollments are never throttled while a larger site's are left at full use, however
   either divides its own. A site's size is that of its busiest day in the trial's window. A throttled
   site's pages can still get the feature through other sites' scripts, at those sites' rates.
4. No day in the window is predicted to pass 80% of the ceiling, also after the suffix list changes,
   and nobody is throttled more than that takes.
5. Each renewal and each extension takes a piece of feedback, and no piece serves twice.
6. No enrollment, renewed or not, turns a feature on past the trial's last release.
7. Only the team runs trials, and no other site owner can see or change my enrollments.
8. No trial has so many enrollments that the team can't send its samples or change it.
9. The text of feedback never takes the memory that samples need.
10. Only the team can remove someone else's account, and that deletes nothing of any other account's.
11. The order in which different days' samples arrive makes no difference to the throttle.
12. Only the team can delete a sample. That changes no other day's measured figures, and nothing in any
    other trial.
13. A deleted sample leaves the throttle as if its day had never been sent, even if it was the latest.
14. Of two sites that peak on the same day, the one with fewer loads has the smaller size, however small
    any sample is.
15. With the memory that README.md allows, the team can send each day's sample, and take back one with
    a wrong date.
16. However many owners are writing, the team can still send its samples and remove an account, and every
    enrollment that's accepted has its right rate at once.

## Other rules

- An owner needn't prove that a site is theirs, and several accounts may enroll the same one.
- The team can revoke an enrollment or remove an account, but can't ban anyone. A removed account's
  name is free to sign up with again.
- Host names are ASCII, so international ones are sent as punycode. Case and a final dot are ignored.
  An IP address or a single label, such as `com`, can't be enrolled.
- A new enrollment starts at the current release by default, or with the trial if that's later. A
  span that's outside the trial, longer than a term or wholly past is refused, and not trimmed.
- An account may make 1,000 enrollments in a trial, counting those that have ended. It can't enroll
  the same kind and host twice unless the first was withdrawn or revoked.
- A suffix can't be enrolled as any kind, and nor can a domain above it. Sites below it can, and a
  script from another host still works on its pages.
- Listing a suffix revokes the enrollments that cover it. Removing it doesn't bring them back.
- Feedback is any text that isn't blank, up to 10,000 bytes. Sending more in one term replaces it,
  and counts as a new piece even if the text is the same. Only the team reads it. It can be sent on an
  enrollment that has ended, and then serves for an extension.
- A renewal reaches one term past the current release, or the trial's last if that's sooner. It keeps
  the id and the first release. An expired enrollment can be renewed until the trial is over.
- A span that stops with the releases that are held is still refused if it's wholly past. So at 124,
  an account that holds 120 to 123 gets 400 `bad_span` for a `first_release` of 123 alone.
- An extension's two refusals come after `shared_suffix` and `already_enrolled`, and before
  `over_quota` and `trial_full`.
- Moving a trial's last release earlier cuts its enrollments short. Moving it back restores them.
- The current release is 1 until the team sets it, and may be set back to mend a mistake.
- Days are in UTC, and a future day's sample is refused. A day's second sample replaces its first.
  One for a day before the window is measured, and leaves the throttle alone.
- The window moves forward when a later day's sample arrives, and back when the latest day's is deleted,
  however far that is. It doesn't move with the clock. A sample with no rows is still a sampled day.
- A day whose rows an earlier build dropped keeps its figures in the usage list, and the throttle skips
  it until it's sent again. So if a deletion leaves only such days, nobody is throttled.
- A sample is measured against the enrollments that exist when it arrives, less those that were
  withdrawn or revoked before its day. Loads that none covers are reported as `uncovered`, and aren't
  in the share. Shares are rounded up, and rates down.
- If small sites alone would pass 80% of the ceiling, they're throttled too, once every larger one is.
- Days are compared for `peak_day` after their counts are scaled and rounded up.
- The list of throttled sites is worked out for each page, and a cursor is a size and a name. So a site
  whose size changes between two pages may be on both, or on neither.
- The throttle is always the one that the window calls for, given the trial, its live
  enrollments and the suffix list. So what an ended enrollment frees is shared out at once.
- If the saved data has any other throttle or sizes, they're put right as the server starts, before it
  takes a request.
- A page that several enrollments cover gets the best of their rates.
- Only the team is shown an enrollment's size, but sizes aren't secret. An owner sees their rate,
  which for a throttled site is the trial's allowance divided by its size. Anyone may enroll any
  site, so whoever knows one throttled site's size can work out another's, often exactly. Full use
  shows that a site is within the allowance, and a change of rate can show that someone has enrolled.
- A token is public. Whoever has one can find out, by `/check`, its feature, what it covers, its rate
  and whether it has ended, but not whose it is or whether it has feedback.
- An enrollment is live until it's withdrawn or revoked, even if it has expired. After that its size
  isn't kept up to date.
- Closing or removing an account withdraws its enrollments, a trial at a time, and then deletes its
  feedback and them. That happens just after the reply, and they take up room until it's done.
