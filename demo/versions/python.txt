# The versions of CPython that we test against.
3.9.18
3.10
3.12
3.13
3.15  # no end-of-life date yet
