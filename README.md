# Pooling Claims for Estimates

A web page, written in Stet, that compares estimating unpaid insurance claims class by class or in
pools. SPEC.md has the brief.
