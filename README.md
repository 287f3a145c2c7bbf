# Browser Feature Trials

An HTTP service that lets websites try experimental browser features for a span of releases.
