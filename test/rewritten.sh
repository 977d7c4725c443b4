#!/bin/sh
# Quotas that can be written another way, so that they're quick to count, have to be quick as they
# stand. This draws such societies at random, and runs the built program, $PROGRAM, on both forms.
set -eu

# Writes v.csv, q.csv with its rows shuffled, and easy.csv, which allows the same committees. Prints
# the number of seats.
random_society() {
  awk -v kind="$1" -v seed="$2" '
    function below(n) { seed = seed * 16807 % 2147483647; return seed % n }
    function quota(category, limits, easy_limits) {
      rows[count++] = category "," limits
      print category "," easy_limits > "easy.csv"
    }

    BEGIN {
      print "attribute,category,min,max" > "easy.csv"
      print "name,region,specialty,hospital,sex" > "v.csv"
      count = 0
      regions = 25 + below(5)
      seats = kind == "filled" ? regions : 14 + below(4)
      size = regions * (kind == "filled" ? 4 : kind == "nested" ? 9 : 2) + below(9)
      hospitals = regions * 3 + below(20)
      for (h = 0; h < hospitals; h++) region_of[h] = h < regions ? h : below(regions)
      for (i = 0; i < size; i++) {
        h = i < hospitals ? i : below(hospitals)
        r = kind == "nested" ? region_of[h] : i % regions
        s = kind == "unreachable" ? i % 8 : below(8)
        print "P" i ",r" r ",s" s ",h" h ",x" below(2) > "v.csv"
      }

      split("1,1 1, 0,1", one_each, " ")
      limits = kind == "filled" ? one_each[1 + below(3)] : kind == "nested" ? "0,2" : "0,1"
      for (r = 0; r < regions; r++) {
        quota("region,r" r, limits, kind == "filled" ? "1,2" : limits)
        for (h = 0; h < hospitals && kind == "nested"; h++) {
          if (region_of[h] == r) quota("hospital,h" h, "0,1", "0,1")
        }
      }

      for (s = 0; s < 8 && kind != "nested"; s++) {
        quota("specialty,s" s, "0,13", kind == "filled" ? "0,13" : "0,")
      }

      if (below(2) && kind != "filled") for (x = 0; x < 2; x++) quota("sex,x" x, "5,", "5,")

      print "attribute,category,min,max" > "q.csv"
      for (; count > 0; count--) {
        at = below(count)
        print rows[at] > "q.csv"
        rows[at] = rows[count - 1]
      }

      print seats
    }'
}

lot() {
  command=$1 quotas=$2
  shift 2
  timeout 10 "$PROGRAM" "$command" v.csv "$quotas" --seats "$seats" "$@" 2> errors.txt || {
    echo "$command exited with $? on the $kind society of seed $seed" >&2
    exit 1
  }
}

# The total, and each volunteer's exact chance.
counts_in() { awk '/^Valid committees/; /%/ { print $2, $NF }' "$1" | sort; }

for seed in 1001 20002 300003 4000004; do
  for kind in filled nested unreachable; do
    seats=$(random_society "$kind" "$seed")
    lot chances q.csv > chances.txt
    lot chances easy.csv > easy.txt
    [ "$(counts_in chances.txt)" = "$(counts_in easy.txt)" ]

    # The total's digits after its first make a number that's in range.
    number=$(sed -n 's/^Valid committees: .//p' chances.txt | tr -d ,)
    lot draw q.csv --number "$number" --names > first.txt
    lot verify q.csv --number "$number" --committee first.txt > /dev/null

    # All but one of the members are replaced, which is nearly as large a draw.
    { echo event,value; echo "drawn,$number"; sed '1d; s/^/withdrew,/' first.txt; } > r.csv
    lot draw q.csv --record r.csv --number 7 --names > second.txt
    [ "$(grep -xF -f first.txt second.txt)" = "$(head -n 1 first.txt)" ]
    lot verify q.csv --record r.csv --number 7 --committee second.txt > /dev/null
  done
done
