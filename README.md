# Apple Picking Tally

A web page, written in Stet, for an orchard's daily tally of bins, hours and pay. SPEC.md describes it.
