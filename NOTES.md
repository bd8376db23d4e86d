# Notes

## Open questions about the spec

- **What shows that a meter had power?** The spec only says that silence doesn't. Here it takes a
  record that says so, and those records are optional. A meter that reported other outages, but not
  this one, was silent about this one.
- **Which outages are "usable"?** Here, those that pair with logged fuse operations at both ends.
  Any other could be a broken service drop, a blink or a bad clock, so it's set aside and counted.
- **What does "fit equally well" mean?** Here a transformer either agrees with everything or is
  out. Nothing is ranked, not even by how near the times are.

## Rules that must always hold

1. A meter that reported nothing is never assumed to have had power.
2. A proposed transformer agrees with every usable record of that meter.
3. When several transformers fit, all of them are listed and none is chosen.
4. No crew is sent to a correctly drawn home because its meter's clock was off by no more than the
   allowance, or because several fuses were open at once.
5. Every meter with a usable record that contradicts the map is on the list, with that record.
6. No input is dropped quietly: a row is used, counted as set aside, or refused with its line.
