# How quick.sh talks to $PROGRAM, and times it. The latest replies are always in the file "out".

fail() {
  echo "Night $night: $*" >&2
  kill "$game" 2> /dev/null || true
  exit 1
}

# Starts the game on a night. The opening is timed along with the first lines that are typed.
sit_down() {
  night=$1
  rm -f typed said
  mkfifo typed said
  "$PROGRAM" "$night" < typed > said &
  game=$!
  exec 3> typed 4< said
}

get_up() {
  exec 3>&- 4<&-
  wait "$game"
}

# Types each argument, and waits for all of the replies, which together have to take under
# $reply_limit_ms. Leaves the time in $took_ms. Their end is known by one more line, which the game
# refuses.
say() {
  began=$(date +%s%N)
  printf '%s\n' "$@" over >&3
  timeout 10 sed '/^I don.t know "over"/q' <&4 > out || fail "\"$*\" got no reply."
  took_ms=$((($(date +%s%N) - began) / 1000000))
  [ "$took_ms" -lt "$reply_limit_ms" ] || fail "\"$*\" took $took_ms ms."
}

heard() { grep -q "$1" out; }

expect() { heard "$1" || fail "expected \"$1\", and got: $(cat out)"; }

expect_bags() { [ "$(grep -c '^Bag .*:' out)" = "$1" ] || fail "expected $1 bags: $(cat out)"; }

# Starts the game on a night, and then makes each delay, such as "Owl 20".
sit_down_late() {
  sit_down "$1"
  shift
  for delay in "$@"; do
    say "delay $delay"
    expect 'is running'
  done
}

# Replaces the plan with the orders in a file.
order() {
  say clear "$(cat "$1")"
  expect 'The plan is empty'
  expect_bags "$(wc -l < "$1")"
}

# Prints 100 orders for the night as its trains now run. It takes a seed, and then "short" if each
# bag is to have just one ride.
draw_bags() {
  say show
  awk -v seed="$1" -v bag_length="${2:-any}" \
    -f "$helpers/read_night.awk" -f "$helpers/draw_bags.awk" out
}
