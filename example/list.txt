FIELD CHECK LIST

Fuse operations: 3
Clock error allowed: 5m0s
Meters: 7
  to check in the field: 2
  with nothing against the map: 4
  unchecked, with no usable records: 1
Records set aside: 2
  because it's too brief to pair: 1
  because it pairs with no fuse operation: 1

[ ] Meter 102 (10 Creek Rd)
    Drawn on T1 (Creek Rd pole 4), behind fuse CREEK
    These 2 transformers fit equally well:
      T3 (Ridge Rd pole 2), behind fuse RIDGE
      T4 (Ridge Rd pole 9), behind fuse RIDGE
    Against the map:
      Lost power 2026-03-02 14:02:10 to 16:37:10 UTC-06:00
        when fuse RIDGE was open 2026-03-02 14:05:00 to 16:40:00 UTC-06:00
    Other fuses are ruled out, because it had power while:
      fuse MILL was open 2026-06-09 22:47:00 to 2026-06-10 01:15:00 UTC-05:00

[ ] Meter 104 (35 Creek Rd)
    Drawn on T2 (Creek Rd pole 11), behind fuse CREEK
    Only this transformer fits:
      T5 (Mill Ln pole 3), behind fuse MILL
    Against the map:
      Lost power 2026-03-02 14:06:30 to 16:41:30 UTC-06:00
        when fuse RIDGE was open 2026-03-02 14:05:00 to 16:40:00 UTC-06:00
      Had power 2026-04-01 00:00:00 to 2026-05-01 00:00:00 UTC-05:00
        though its drawn fuse CREEK was open 2026-04-18 06:12:00 to 07:30:00 UTC-05:00
      Lost power 2026-06-09 22:48:30 to 2026-06-10 01:16:30 UTC-05:00
        when fuse MILL was open 2026-06-09 22:47:00 to 2026-06-10 01:15:00 UTC-05:00
