# Notes

## Open questions

- **Must an owner prove that a site is theirs?** SPEC.md doesn't say, and they needn't. An
  enrollment's token does nothing until the site serves it, and several accounts may enroll one site,
  so nobody can squat on a name.

## Rules that must always hold

1. A page load counts once, however many enrollments cover it.
2. No enrollment covers a shared hosting suffix on the team's list.
3. A small site is never throttled while a larger one is left at full use.
4. The use that the latest sample predicts stays under the ceiling, and nobody is throttled more
   than that takes.
5. Nobody renews without giving new feedback.
6. No enrollment, renewed or not, turns a feature on past the trial's last release.
7. Only the team runs trials, and no other site owner can see or change my enrollments.
