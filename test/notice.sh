#!/bin/sh
# Gives each command of the built program, $PROGRAM, long counts of several kinds. Within 10 s, each
# run has to finish or give the notice, and it never gives it twice.
set -eu
. "$(dirname "$0")/society.sh"

runs=''
start() {
  command=$1 name=$2 seats=$3
  shift 3
  (
    code=0
    timeout 10 "$PROGRAM" "$command" "$name.csv" "$name.quotas" --seats "$seats" "$@" \
      > /dev/null 2> "$name.$command" || code=$?
    notices=$(grep -c 'this may take minutes' "$name.$command" || true)
    case "$code $notices" in
      '124 1' | '0 0' | '0 1') ;;
      *) echo "$command on $name exited with $code after $notices notices" >&2; exit 1 ;;
    esac
  ) &
  runs="$runs $!"
}

finish() {
  failed=0
  for run in $runs; do wait "$run" || failed=1; done
  runs=''
  [ "$failed" = 0 ]
}

society hospitals 3000 hospital:499:0,1 sex:2:16, stage:3:10,16
society assembly 20000 region:1:0,
society foreseen 2000 region:7:2,4 specialty:8:1,4 stage:3:5,9
printf 'event,value\ndrawn,7\n' > record.csv
echo P0 > committee.txt

start chances hospitals 40
start draw hospitals 40 --number 7 --names
start verify hospitals 40 --record record.csv --committee committee.txt
finish

# The first is slow only because its numbers are so long. The second gets the notice at its start.
start draw assembly 6000 --number 7
start chances foreseen 21
finish
