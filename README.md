# The Deciding Vote

A council game where income comes from how often your bloc could tip a vote. It's a TCP server, and
any line-by-line client will do.
