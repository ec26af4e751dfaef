# Orders 100 bags for the night that read_night.awk has read. Each is a stage of a random route that
# gets a letter to its address in time, since bags that could never help are soon dismissed.
# It takes a `seed`, and a `bag_length` of "short" if each is to have just one ride.

function below(n) {
  seed = seed * 16807 % 2147483647
  return seed % n
}

# Draws rides, and takes each that the letter could make. Fills stage[1..stages] with the stations
# and trains of its bags, and says whether it got to its address.
function draw_route(letter,    here, now, try, t, on, off) {
  here = from[letter]
  now = 0
  stages = 1
  stage[1] = here
  for (try = 0; try < 60 && here != to[letter]; try++) {
    t = 1 + below(trains)
    on = 1 + below(passes[t] - 1)
    off = on + 1 + below(passes[t] - on)
    if (station[t, on] != here || time[t, on] - 10 < now || time[t, off] > due[letter]) continue

    if (now > 0 && starts_new_bag(here)) stage[++stages] = here
    here = station[t, off]
    now = time[t, off]
    stage[stages] = stage[stages] " " train[t] " " here
  }

  return here == to[letter]
}

function starts_new_bag(here) { return (is_office[here] && below(2)) || bag_length == "short" }

END {
  while (bags < 100) {
    letter = 1 + below(letters)
    if (!draw_route(letter)) continue
    print "bag", letter, stage[1 + below(stages)]
    bags++
  }
}
