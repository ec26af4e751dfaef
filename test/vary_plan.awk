# Reads the files "bags" and "plan", and prints the plan with a few of its orders dropped and a few
# of the bags added, up to 100 in all. It takes a `seed`.
BEGIN { srand(seed) }

FILENAME == "bags" {
  bag[bags++] = $0
  next
}

rand() > 0.05 {
  print
  size++
}

END {
  for (n = rand() * 6; n > 0 && size++ < 100; n--) print bag[int(rand() * bags)]
}
