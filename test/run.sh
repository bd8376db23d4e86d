#!/bin/sh
# Tests what the simulated machine can't show, on the built program in $PROGRAM.
set -eu

printf 'kind,id,fed_by\nfuse,A,\nfuse,B,\ntransformer,TA,A\ntransformer,TB,B\nmeter,M,TA\n' > map
printf 'fuse,opened,closed\nB,2026-03-02T14:00:00Z,2026-03-02T15:00:00Z\n' > fuses
printf 'meter,power,from,to\nM,off,2026-03-02T08:01:00-06:00,2026-03-02T09:01:00-06:00\n' > meters

"$PROGRAM" map fuses meters > list
grep -qx '      TB, behind fuse B' list

# The records can come through a pipe.
cat meters | "$PROGRAM" map fuses /dev/stdin | diff list -

# A list that couldn't be written isn't a success.
if [ -c /dev/full ]; then
  code=0
  "$PROGRAM" map fuses meters > /dev/full 2> err || code=$?
  [ "$code" = 3 ]
fi
