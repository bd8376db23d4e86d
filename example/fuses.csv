fuse,opened,closed
RIDGE,2026-03-02T14:05:00-06:00,2026-03-02T16:40:00-06:00
CREEK,2026-04-18T06:12:00-05:00,2026-04-18T07:30:00-05:00
MILL,2026-06-09T22:47:00-05:00,2026-06-10T01:15:00-05:00
