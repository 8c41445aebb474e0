# Earned and Billed Revenue

An HTTP service on Postgres that spreads a contract's price over its promises, and tracks what has been earned separately from what has been invoiced.
