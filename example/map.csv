kind,id,fed_by,location
fuse,MAIN,,
fuse,CREEK,MAIN,
fuse,RIDGE,MAIN,
fuse,MILL,RIDGE,
transformer,T1,CREEK,Creek Rd pole 4
transformer,T2,CREEK,Creek Rd pole 11
transformer,T3,RIDGE,Ridge Rd pole 2
transformer,T4,RIDGE,Ridge Rd pole 9
transformer,T5,MILL,Mill Ln pole 3
meter,101,T1,8 Creek Rd
meter,102,T1,10 Creek Rd
meter,103,T2,31 Creek Rd
meter,104,T2,35 Creek Rd
meter,201,T3,5 Ridge Rd
meter,202,T4,40 Ridge Rd
meter,301,T5,2 Mill Ln
