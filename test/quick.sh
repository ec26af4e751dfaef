#!/bin/sh
# Each reply of $PROGRAM takes under a second with 100 bags in the plan. These nights have the most
# routes, or the most ways to combine them, of those that were tried.
set -eu

reply_limit_ms=1000  # For everything that's typed.
sought_limit_ms=333  # For what seek_slow finds, since so short a search misses the worst.

cases() {
  # A whole sitting, from the opening to the postmaster's reply, has the time of one reply.
  for number in 56341 145944 324063 733753 1000406 1285493; do play_on_time "$number"; done

  # Late trains can open more routes. Each delay is a search too, so each is timed by itself.
  play_late 145944 'Meteor 5' 'Nomad 60' 'Owl 30' 'Pilot 20' 'Raven 35' 'Vixen 5' 'Wraith 5'
  play_late 1285493 'Lark 5' 'Nomad 35' 'Owl 10' 'Wraith 10'

  # Plans of six and of 98 bags that once took seconds.
  play_plans_once_slow 145944 'Nomad 60' 'Owl 20' 'Raven 15' 'Wraith 5' 'Meteor 5'

  # Searches for a slow `check`, from plans of 0 and of 100 bags. These have $sought_limit_ms.
  seek_slow 0 145944 'Nomad 60' 'Owl 20' 'Raven 15' 'Wraith 5' 'Meteor 5'
  seek_slow 100 1319403 'Nomad 5' 'Wraith 5' 'Meteor 55' 'Pilot 10' 'Owl 5' 'Raven 45'
}

play_on_time() {
  sit_down "$1"
  say check
  expect 'Your plan can still win'
  for seed in 1 2 3; do draw_bags "$seed" > "bags$seed"; done
  get_up

  for seed in 1 2 3; do
    sit_down "$1"
    say "$(cat "bags$seed")" hint
    expect_bags 100
    scrap=$(sed -n 's/^The postmaster would say: scrap/scrap/p' out)
    get_up

    # What the postmaster leaves has a finish.
    sit_down "$1"
    say "$(cat "bags$seed")" "$scrap" check
    expect 'Your plan can still win\|Your plan needs no help'
    get_up
  done
}

play_late() {
  sit_down_late "$@"
  say check
  expect 'Your plan can still win'
  draw_bags 1 > plan
  order plan
  say check
  expect 'Your plan has gone wrong'
  say 'delay Vixen 30'
  expect 'No plan could win'
  get_up
}

play_plans_once_slow() {
  sit_down_late "$@"
  order_by_initials 3cvb 2cvb 3cnb 3bsc 7cnb 2cnb
  say check
  expect 'would scrap 4 bags'
  say hint
  expect 'would say: scrap B C D F$'

  order_by_initials \
    3blc 3cmb 3cnb 3boc 3bpc 3crb 3bsc 3bvg 3cvb 3cvg 3bwg 3cwg 8hnc 7elb 7elc 7cnb 7boc \
    7eob 7eoc 7bpc 7epb 7epc 7crb 7bsc 7esb 7esc 7bvg 7cvb 7cvg 7evg 7bwg 7cwg 7ewg 2blc \
    2cnb 2boc 2bpc 2crb 2bsc 2bvg 2cvb 2cvg 2bwg 2cwg 1alb 1alc 1ale 1bne 1cne 1boc 1bpc \
    1ase 4dlb 4dlc 4boc 4bpc 4bsc 4dsc 5dlb 5dlc 5dle 5bne 5cnb 5cne 5boc 5bpc 5bre 5crb \
    5cre 5bsc 5dsb 5dsc 5dse 5bve 5cvb 5cve 5bwe 5cwe 9hnb 9hnc 9crb 9hrb 9hrc 9bsc 9bvg \
    9cvb 9cvg 9bwg 9cwg 6dlb 6dlc 6cnb 6boc 6bpc 6crb 6dsb 6bvg 6cvg
  say check
  expect 'would scrap 81 bags'
  say hint
  expect 'would say: scrap D E F H I J K N O P Q S U V X Y Z AB '
  get_up
}

# 3cvb stands for "bag 3 c v b".
order_by_initials() {
  printf '%s\n' "$@" | sed 's/./ &/g; s/^/bag/' > plan
  order plan
}

# Slow cases are too rare to draw outright, so this works towards them. Each step varies the plan,
# and every tenth a delay too. The change is kept if `check` then takes longer than ever. The files
# "plan" and "delays" have the slowest case so far.
seek_slow() {
  size=$1
  shift
  sit_down_late "$@"
  shift
  printf '%s\n' "$@" > delays
  for seed in 1 2 3; do draw_bags "$seed" short; done > bags
  head -n "$size" bags > plan

  slowest_ms=0
  for step in $(seq 300); do
    new_delay=
    if [ $((step % 10)) = 0 ]; then vary_delay "$step"; fi
    vary_plan "$step"
    time_check
    if [ "$check_ms" -gt "$slowest_ms" ]; then keep_change; else undo_delay; fi
  done
  get_up
}

# Tries another delay for one train. If it's accepted, it's left in $new_delay, and the train's
# last one in $old_delay.
vary_delay() {
  train=$(echo LMNOPRSVW | cut -c $(($1 % 9 + 1)))
  minutes=$(($1 * night % 61))
  old_delay=$(grep "^$train" delays | tail -n 1)
  old_delay=${old_delay:-$train 0}
  say "delay $train $minutes"
  expect 'is running\|No plan could win'
  if heard 'is running'; then new_delay="$train $minutes"; fi
}

undo_delay() {
  if [ -z "$new_delay" ]; then return; fi
  say "delay $old_delay"
  expect 'is running'
}

vary_plan() {
  awk -v seed="$1" -f "$helpers/vary_plan.awk" bags plan > tried
  order tried
}

# Leaves the time in $check_ms. A slow reply is timed twice, in case the machine was just busy.
time_check() {
  say check
  expect '^Your plan'
  check_ms=$took_ms
  if [ "$check_ms" -le "$slowest_ms" ]; then return; fi
  say check
  expect '^Your plan'
  check_ms=$((took_ms < check_ms ? took_ms : check_ms))
}

keep_change() {
  slowest_ms=$check_ms
  cp tried plan
  if [ -n "$new_delay" ]; then echo "$new_delay" >> delays; fi
  [ "$slowest_ms" -lt "$sought_limit_ms" ] || fail "check took $slowest_ms ms: $(cat delays plan)"
}

helpers=$(dirname "$0")
. "$helpers/sitting.sh"
cases
