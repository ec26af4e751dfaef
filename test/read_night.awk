# Reads a night as the game shows it, for draw_bags.awk. Train t is called train[t], and its pass i
# of passes[t] is at station[t, i] and time[t, i]. Letter n goes from[n] to[n] by due[n].

# Times count from noon.
function minute(clock) { return (substr(clock, 1, 2) * 60 + substr(clock, 4) + 720) % 1440 }

# "Lark  22:00 Ashby  22:20 Brook*"
$2 ~ /^[0-9][0-9]:[0-9][0-9]$/ {
  train[++trains] = $1
  passes[trains] = (NF - 1) / 2
  for (i = 1; i <= passes[trains]; i++) {
    time[trains, i] = minute($(2 * i))
    name = $(2 * i + 1)
    if (sub(/\*/, "", name)) is_office[name] = 1
    station[trains, i] = name
  }
}

# "1  Ashby to Brook by 22:30"
$3 == "to" && $5 == "by" {
  from[++letters] = $2
  to[letters] = $4
  due[letters] = minute($6)
}
