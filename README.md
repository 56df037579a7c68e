# Borrowing the Computer Room

A job server for idle classroom computers. SPEC.md says what it's for.
