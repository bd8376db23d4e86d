FIELD CHECK LIST

Fuse operations: 3
Clock error allowed: 5m0s
Meters: 7
  to check in the field: 2
  with nothing against the map: 4
  unchecked, with no usable records: 1
Records set aside: 2
  because it's too brief to pair with an operation: 1
  because it pairs with no fuse operation: 1

[ ] Meter 102 (10 Creek Rd)
    Drawn on T1 (Creek Rd pole 4), behind fuse CREEK
    These 2 transformers fit equally well:
      T3 (Ridge Rd pole 2), behind fuse RIDGE
      T4 (Ridge Rd pole 9), behind fuse RIDGE

[ ] Meter 104 (35 Creek Rd)
    Drawn on T2 (Creek Rd pole 11), behind fuse CREEK
    Only this transformer fits:
      T5 (Mill Ln pole 3), behind fuse MILL
