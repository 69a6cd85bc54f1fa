Q. Did you see Mr. Kowalski?
A. Yes. He walked into the court with their lawyer.
Q. Was their client there?
A. Their client and Mr. Kowalski sat in the court.
