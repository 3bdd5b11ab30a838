# Nightly object visibility

An HTTP service that tells an observing club what will be up, and when, from each member's site.
