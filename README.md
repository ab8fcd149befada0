# Renumbering Campaign Tracker

An HTTP service that stages a network's move from one IPv6 provider prefix to another.
