meter,power,from,to
101,off,2026-04-18T06:12:40-05:00,2026-04-18T07:30:40-05:00
102,off,2026-03-02T14:02:10-06:00,2026-03-02T16:37:10-06:00
102,on,2026-06-01T00:00:00-05:00,2026-07-01T00:00:00-05:00
103,off,2026-04-18T06:11:00-05:00,2026-04-18T07:29:00-05:00
103,off,2026-05-21T09:00:00-05:00,2026-05-21T11:20:00-05:00
104,off,2026-03-02T14:06:30-06:00,2026-03-02T16:41:30-06:00
104,on,2026-04-01T00:00:00-05:00,2026-05-01T00:00:00-05:00
104,off,2026-06-09T22:48:30-05:00,2026-06-10T01:16:30-05:00
201,off,2026-03-02T14:05:05-06:00,2026-03-02T16:40:05-06:00
201,off,2026-06-09T22:47:05-05:00,2026-06-09T22:47:08-05:00
301,off,2026-06-09T22:46:00-05:00,2026-06-10T01:14:00-05:00
