#!/bin/sh
# Each reply of $PROGRAM takes under a second with 100 bags in the plan. These nights have the most
# routes, or the most ways to combine them, of those that were tried.
set -eu

# Reads a night, and orders 100 bags. Each is a stage of a random route that gets a letter to its
# address in time, since bags that could never help are soon dismissed. It takes a seed, and then
# "short" if each bag is to have just one ride.
order_bags() {
  awk -v seed="$1" -v short="${2:-}" '
    function below(n) { seed = seed * 16807 % 2147483647; return seed % n }
    function minute(time) { return (substr(time, 1, 2) * 60 + substr(time, 4) + 720) % 1440 }
    $2 ~ /:/ && $1 != "NIGHT" {
      train[++trains] = $1
      passes[trains] = (NF - 1) / 2
      for (i = 1; i <= passes[trains]; i++) {
        time[trains, i] = minute($(2 * i))
        station[trains, i] = $(2 * i + 1)
        if (sub(/\*/, "", station[trains, i])) is_office[station[trains, i]] = 1
      }
    }
    $3 == "to" && $5 == "by" { from[++letters] = $2; to[letters] = $4; due[letters] = minute($6) }
    END {
      while (bags < 100) {
        letter = 1 + below(letters); here = from[letter]; now = 0
        stages = 1; stage[1] = here
        for (try = 0; try < 60 && here != to[letter]; try++) {
          t = 1 + below(trains); i = 1 + below(passes[t] - 1); j = i + 1 + below(passes[t] - i)
          if (station[t, i] != here || time[t, i] - 10 < now || time[t, j] > due[letter]) continue
          if (now > 0 && (is_office[here] && below(2) || short)) stage[++stages] = here
          here = station[t, j]; now = time[t, j]
          stage[stages] = stage[stages] " " train[t] " " here
        }
        if (here == to[letter]) { print "bag", letter, stage[1 + below(stages)]; bags++ }
      }
    }'
}

for night in 56341 145944 324063 733753 1000406 1285493; do
  "$PROGRAM" "$night" < /dev/null > opening
  echo check | timeout 1 "$PROGRAM" "$night" > out
  grep -q 'Your plan can still win' out
  for seed in 1 2 3; do
    order_bags "$seed" < opening > bags
    { cat bags; echo hint; } | timeout 1 "$PROGRAM" "$night" > out
    test "$(grep -c '^Bag ' out)" = 100

    # What the postmaster leaves has a finish.
    scrap=$(sed -n 's/^The postmaster would say: scrap/scrap/p' out)
    { cat bags; echo "$scrap"; echo check; } | timeout 1 "$PROGRAM" "$night" > out
    grep -q -e 'Your plan can still win' -e 'Your plan needs no help' out
  done
done

# Late trains can open more routes. A sitting with several delays has several searches, so here
# each reply is timed by itself. A reply ends with a blank line.
say() {
  echo "$1" >&3
  timeout 1 sh -c 'while read -r line && [ -n "$line" ]; do echo "$line"; done' <&4 > out \
    || { echo "\"$1\" took over a second." >&2; exit 1; }
  grep -q "$2" out
}

sit_down() {
  "$PROGRAM" "$1" < typed > said &
  exec 3> typed 4< said
  while read -r line <&4 && [ "${line%% *}" != Letters ]; do :; done
  while read -r line <&4 && [ -n "$line" ]; do :; done
}

get_up() {
  exec 3>&- 4<&-
  wait $!
}

play_late() {
  night=$1
  shift
  { printf 'delay %s\n' "$@"; echo show; } | "$PROGRAM" "$night" > sitting
  sed '1,/minutes late/d' sitting | order_bags 1 > bags

  sit_down "$night"
  for delay in "$@"; do say "delay $delay" 'is running'; done
  say check 'Your plan can still win'
  while read -r bag; do say "$bag" '^Bag '; done < bags
  say check 'Your plan has gone wrong'
  say 'delay Vixen 30' 'No plan could win'
  get_up
}

mkfifo typed said
play_late 145944 'Meteor 5' 'Nomad 60' 'Owl 30' 'Pilot 20' 'Raven 35' 'Vixen 5' 'Wraith 5'
play_late 1285493 'Lark 5' 'Nomad 35' 'Owl 10' 'Wraith 10'

# Replaces the plan with bags of one letter and one ride. 3cvb stands for "bag 3 c v b".
make_up() {
  say clear 'The plan is empty'
  for bag in "$@"; do say "bag$(echo "$bag" | sed 's/./ &/g')" '^Bag '; done
}

sit_down 145944
for delay in 'Nomad 60' 'Owl 20' 'Raven 15' 'Wraith 5' 'Meteor 5'; do
  say "delay $delay" 'is running'
done
make_up 3cvb 2cvb 3cnb 3bsc 7cnb 2cnb
say check 'would scrap 4 bags'
say hint 'would say: scrap B C D F$'
make_up 3blc 3cmb 3cnb 3boc 3bpc 3crb 3bsc 3bvg 3cvb 3cvg 3bwg 3cwg 8hnc 7elb 7elc 7cnb 7boc \
  7eob 7eoc 7bpc 7epb 7epc 7crb 7bsc 7esb 7esc 7bvg 7cvb 7cvg 7evg 7bwg 7cwg 7ewg 2blc \
  2cnb 2boc 2bpc 2crb 2bsc 2bvg 2cvb 2cvg 2bwg 2cwg 1alb 1alc 1ale 1bne 1cne 1boc 1bpc \
  1ase 4dlb 4dlc 4boc 4bpc 4bsc 4dsc 5dlb 5dlc 5dle 5bne 5cnb 5cne 5boc 5bpc 5bre 5crb \
  5cre 5bsc 5dsb 5dsc 5dse 5bve 5cvb 5cve 5bwe 5cwe 9hnb 9hnc 9crb 9hrb 9hrc 9bsc 9bvg \
  9cvb 9cvg 9bwg 9cwg 6dlb 6dlc 6cnb 6boc 6bpc 6crb 6dsb 6bvg 6cvg
say check 'would scrap 81 bags'
say hint 'would say: scrap D E F H I J K N O P Q S U V X Y Z AB '
get_up

time_check() {
  began=$(date +%s%N)
  say check '^Your plan'
  echo $((($(date +%s%N) - began) / 1000000))
}

# Slow cases are too rare to draw outright, so this works towards them, from a plan of the given
# size. Each step drops and adds some bags at random, and every tenth changes a delay too. The
# change is kept if the postmaster then takes longer. So short a search falls well short of the
# worst case, so what it finds has only a third of a second.
seek_slow() {
  night=$1 size=$2
  shift 2
  printf '%s\n' "$@" > delays
  { printf 'delay %s\n' "$@"; echo show; } | "$PROGRAM" "$night" | sed '1,/minutes late/d' > sitting
  for seed in 1 2 3; do order_bags "$seed" short < sitting; done > bags
  head -n "$size" bags > plan

  sit_down "$night"
  for delay in "$@"; do say "delay $delay" 'is running'; done
  slowest=0
  for step in $(seq 300); do
    train=$(echo LMNOPRSVW | cut -c $((step % 9 + 1)))
    was=$(sed -n "s/^$train[a-z]* //p" delays | tail -n 1)
    minutes=${was:-0}
    if [ $((step % 10)) = 0 ]; then
      say "delay $train $((step * night % 61))" 'is running\|No plan could win'
      if grep -q 'is running' out; then minutes=$((step * night % 61)); fi
    fi

    awk -v seed="$step" '
      BEGIN { srand(seed) }
      FILENAME == "bags" { bag[bags++] = $0; next }
      rand() > 0.05 { print; size++ }
      END { for (n = rand() * 6; n > 0 && size++ < 100; n--) print bag[int(rand() * bags)] }
    ' bags plan > tried
    { echo clear; cat tried; } >&3
    head -n $((2 + 2 * $(wc -l < tried))) <&4 > out

    # A slow reply is timed twice, in case the machine was just busy.
    first=$(time_check)
    again=0
    if [ "$first" -gt "$slowest" ]; then again=$(time_check); fi
    if [ "$again" -gt "$slowest" ]; then
      slowest=$((first < again ? first : again))
      test "$slowest" -lt 333 || { cat delays tried; echo "check took $slowest ms."; exit 1; } >&2
      cp tried plan
      echo "$train $minutes" >> delays
    else
      say "delay $train ${was:-0}" 'is running'
    fi
  done
  get_up
}

seek_slow 145944 0 'Nomad 60' 'Owl 20' 'Raven 15' 'Wraith 5' 'Meteor 5'
seek_slow 1319403 100 'Nomad 5' 'Wraith 5' 'Meteor 55' 'Pilot 10' 'Owl 5' 'Raven 45'
