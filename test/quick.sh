#!/bin/sh
# Each reply of $PROGRAM takes under a second with 100 bags in the plan. These nights have the most
# routes, or the most ways to combine them, of those that were tried.
set -eu

# Reads a night, and orders 100 bags. Each is a stage of a random route that gets a letter to its
# address in time, since bags that could never help are soon dismissed.
order_bags() {
  awk -v seed="$1" '
    function below(n) { seed = seed * 16807 % 2147483647; return seed % n }
    function minute(time) { return (substr(time, 1, 2) * 60 + substr(time, 4) + 720) % 1440 }
    $2 ~ /:/ && $1 != "NIGHT" {
      train[++trains] = $1
      passes[trains] = (NF - 1) / 2
      for (i = 1; i <= passes[trains]; i++) {
        time[trains, i] = minute($(2 * i))
        station[trains, i] = $(2 * i + 1)
        if (sub(/\*/, "", station[trains, i])) is_office[station[trains, i]] = 1
      }
    }
    $3 == "to" && $5 == "by" { from[++letters] = $2; to[letters] = $4; due[letters] = minute($6) }
    END {
      while (bags < 100) {
        letter = 1 + below(letters); here = from[letter]; now = 0
        stages = 1; stage[1] = here
        for (try = 0; try < 60 && here != to[letter]; try++) {
          t = 1 + below(trains); i = 1 + below(passes[t] - 1); j = i + 1 + below(passes[t] - i)
          if (station[t, i] != here || time[t, i] - 10 < now || time[t, j] > due[letter]) continue
          if (now > 0 && is_office[here] && below(2)) stage[++stages] = here
          here = station[t, j]; now = time[t, j]
          stage[stages] = stage[stages] " " train[t] " " here
        }
        if (here == to[letter]) { print "bag", letter, stage[1 + below(stages)]; bags++ }
      }
    }'
}

for night in 56341 145944 324063 733753 1000406 1285493; do
  "$PROGRAM" "$night" < /dev/null > opening
  echo check | timeout 1 "$PROGRAM" "$night" > out
  grep -q 'Your plan can still win' out
  for seed in 1 2 3; do
    order_bags "$seed" < opening > bags
    { cat bags; echo hint; } | timeout 1 "$PROGRAM" "$night" > out
    test "$(grep -c '^Bag ' out)" = 100

    # What the postmaster leaves has a finish.
    scrap=$(sed -n 's/^The postmaster would say: scrap/scrap/p' out)
    { cat bags; echo "$scrap"; echo check; } | timeout 1 "$PROGRAM" "$night" > out
    grep -q -e 'Your plan can still win' -e 'Your plan needs no help' out
  done
done

# Late trains can open more routes. A sitting with several delays has several searches, so here
# each reply is timed by itself. A reply ends with a blank line.
say() {
  echo "$1" >&3
  timeout 1 sh -c 'while read -r line && [ -n "$line" ]; do echo "$line"; done' <&4 > out
  grep -q "$2" out
}

play_late() {
  night=$1
  shift
  { printf 'delay %s\n' "$@"; echo show; } | "$PROGRAM" "$night" > sitting
  sed '1,/minutes late/d' sitting | order_bags 1 > bags

  "$PROGRAM" "$night" < typed > said &
  exec 3> typed 4< said
  while read -r line <&4 && [ "${line%% *}" != Letters ]; do :; done
  while read -r line <&4 && [ -n "$line" ]; do :; done
  for delay in "$@"; do say "delay $delay" 'is running'; done
  say check 'Your plan can still win'
  while read -r bag; do say "$bag" '^Bag '; done < bags
  say check 'Your plan has gone wrong'
  say 'delay Vixen 30' 'No plan could win'
  exec 3>&- 4<&-
  wait $!
}

mkfifo typed said
play_late 145944 'Meteor 5' 'Nomad 60' 'Owl 30' 'Pilot 20' 'Raven 35' 'Vixen 5' 'Wraith 5'
play_late 1285493 'Lark 5' 'Nomad 35' 'Owl 10' 'Wraith 10'
