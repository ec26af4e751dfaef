#!/bin/sh
# Each reply of $PROGRAM takes under a second with 100 bags in the plan. These nights have the most
# routes, or the most ways to combine them, of those that were tried.
set -eu

# Reads a night, and orders 100 bags. Each is a stage of a random route that gets a letter to its
# address in time, since bags that could never help are soon dismissed.
order_bags() {
  awk -v seed="$1" '
    function below(n) { seed = seed * 16807 % 2147483647; return seed % n }
    function minute(time) { return (substr(time, 1, 2) * 60 + substr(time, 4) + 720) % 1440 }
    $2 ~ /:/ && $1 != "NIGHT" {
      train[++trains] = $1
      passes[trains] = (NF - 1) / 2
      for (i = 1; i <= passes[trains]; i++) {
        time[trains, i] = minute($(2 * i))
        station[trains, i] = $(2 * i + 1)
        if (sub(/\*/, "", station[trains, i])) is_office[station[trains, i]] = 1
      }
    }
    $3 == "to" && $5 == "by" { from[++letters] = $2; to[letters] = $4; due[letters] = minute($6) }
    END {
      while (bags < 100) {
        letter = 1 + below(letters); here = from[letter]; now = 0
        stages = 1; stage[1] = here
        for (try = 0; try < 60 && here != to[letter]; try++) {
          t = 1 + below(trains); i = 1 + below(passes[t] - 1); j = i + 1 + below(passes[t] - i)
          if (station[t, i] != here || time[t, i] - 10 < now || time[t, j] > due[letter]) continue
          if (now > 0 && is_office[here] && below(2)) stage[++stages] = here
          here = station[t, j]; now = time[t, j]
          stage[stages] = stage[stages] " " train[t] " " here
        }
        if (here == to[letter]) { print "bag", letter, stage[1 + below(stages)]; bags++ }
      }
    }'
}

for night in 56341 145944 324063 733753 1000406 1285493; do
  "$PROGRAM" "$night" < /dev/null > opening
  echo check | timeout 1 "$PROGRAM" "$night" > out
  grep -q 'Your plan can still win' out
  for seed in 1 2 3; do
    order_bags "$seed" < opening > bags
    { cat bags; echo hint; } | timeout 1 "$PROGRAM" "$night" > out
    test "$(grep -c '^Bag ' out)" = 100

    # What the postmaster leaves has a finish.
    scrap=$(sed -n 's/^The postmaster would say: scrap/scrap/p' out)
    { cat bags; echo "$scrap"; echo check; } | timeout 1 "$PROGRAM" "$night" > out
    grep -q -e 'Your plan can still win' -e 'Your plan needs no help' out
  done
done
