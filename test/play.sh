#!/bin/sh
# Plays the built program, $PROGRAM.
set -eu

printf '%s\n' 'bag 1 2 b l a' 'bag 2 a m c' 'bag 3 b m d' run | "$PROGRAM" 4 > out
grep -q 'Every letter is on time!' out

# Bytes that aren't text are refused, and an escape isn't echoed to the terminal.
printf '\377\033[2J\nplan\n' | "$PROGRAM" > out
grep -q 'Not in any bag: 1 2 3' out
if grep -q "$(printf '\033')" out; then exit 1; fi

# A plan has no size limit. Only the first of these bags finds its letter.
{ yes 'bag 1 a l c' | head -n 100000; echo run; } | "$PROGRAM" > out
test "$(grep -c 'MISSED the Lark' out)" = 99999

# Inventing a night is a search, which has to end every time.
yes next | head -n 2000 | "$PROGRAM" > out
test "$(grep -c '^NIGHT' out)" = 2001

# A player comes back to a night by its number, so its map, trains and letters mustn't change.
test "$(grep '^  ' out | cksum)" = '895592182 2118574'

# The postmaster helps with a huge plan too, and his line is as quick to obey.
yes 'bag 1 a l c' | head -n 100000 > bags
{ cat bags; echo check; echo hint; } | "$PROGRAM" > out
grep -q 'would scrap 99,999 bags' out
sed -n 's/^The postmaster would say: //p' out | cat bags - | timeout 10 "$PROGRAM" > scrapped
test "$(grep -c '^Scrapped bag' scrapped)" = 99999

# A delay moves every bag of a huge plan.
{ cat bags; echo 'delay Lark 5'; echo run; } | timeout 10 "$PROGRAM" > out
test "$(grep -c '22:05 MISSED the Lark' out)" = 99999
