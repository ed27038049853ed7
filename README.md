# move-survey

Examines both ends of an interrupted folder move. See SPEC.md.
