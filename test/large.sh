#!/bin/sh
set -eu
# Lays out a town of 200 slanted blocks, a block that's 5 km long, and some that are finely drawn.

head='"rules": {"min_area": 250, "min_frontage": 10, "setbacks": {"front": 5, "side": 1, "rear": 6}},
  "houses": [{"name": "Ash", "width": 8, "depth": 10, "share": 1, "cap": 1000},
             {"name": "Oak", "width": 12, "depth": 13, "share": 1}]'

blocks=$(awk 'BEGIN {
  for (i = 0; i < 200; i++) {
    x = 500000 + i % 10 * 200; y = 4000000 + int(i / 10) * 80
    printf "%s{\"name\": \"B%d\", \"outline\": [[%d,%d], [%d,%d], [%d,%d], [%d,%d]]}\n",
      i ? "," : "", i, x, y, x + 180, y + 2, x + 180, y + 60, x, y + 60
  }
}')
echo "{$head, \"blocks\": [$blocks]}" | "$PROGRAM" - --format json > town
[ "$(grep -c '"id":.*"house":"Ash"' town)" -eq 1000 ]
[ "$(grep -c '"id":' town)" -ge 5000 ]

long='{"name": "L", "outline": [[0, 0], [5000, 50], [5000, 110], [0, 60]]}'
echo "{$head, \"blocks\": [$long]}" | "$PROGRAM" - --format json > long
[ "$(grep -c '"id":' long)" -ge 820 ]
grep -qF '"leftovers": []' long

# Keeps every lot of each, and then every other one. The JSON has a lot on each line.
keep() {
  grep '"id":' "$1" | sed 's/,$//' | awk -v step="$2" 'NR % step == 0' > wanted
  echo "{\"lots\": [$(paste -sd, wanted)]}" > kept
  echo "{$head, \"blocks\": [$3]}" | "$PROGRAM" - --keep kept --format json > again
  [ "$(sed 's/,$//' again | grep -cxFf wanted)" -eq "$(wc -l < wanted)" ]

  # The gaps fill up again. In the town's first blocks, Ash reaches its cap before all of them have.
  refilled='"id":"(B1..|L)-'
  [ "$(grep -cE "$refilled" again)" -ge $(($(grep -cE "$refilled" "$1") * 98 / 100)) ]
}

for step in 1 2; do
  keep town "$step" "$blocks"
  keep long "$step" "$long"
done

# Upsizes the town from a hut to Ash, which fits more lots than its cap. Only the houses change.
with_huts=$(echo "$head" | sed 's/"houses": \[/&{"name": "Hut", "width": 6, "depth": 8, "share": 20},/')
echo "{$with_huts, \"blocks\": [$blocks]}" > site
"$PROGRAM" site --format json > plain
"$PROGRAM" site --format json --upsize > upsized
[ "$(grep -c '"id":.*"house":"Ash"' plain)" -lt 400 ]
[ "$(grep -c '"id":.*"house":"Ash"' upsized)" -eq 1000 ]
land() { grep '"outline":' "$1" | sed 's/"house":"[A-Za-z]*"//; s/"footprint":.*//'; }
land plain > plain_land
land upsized | cmp - plain_land

# A round field of 1,000 points, whose only way to the street is a track that's 1 wide.
field=$(awk 'BEGIN {
  for (i = 0; i < 1000; i++) {
    angle = 0.01 + i * 6.263 / 999
    points = points sprintf(", [%.3f, %.3f]", 50 * sin(angle), -50 * cos(angle))
    edges = edges ", " i + 4
  }
  printf "{\"name\": \"F\", \"outline\": [[-0.5, -63], [15, -63], [15, -60], [0.5, -58]%s],", points
  printf "\"not_street\": [1, 2, 3%s]}", edges
}')
echo "{$head, \"blocks\": [$field]}" | "$PROGRAM" - > behind_neck
grep -q 'no house fits' behind_neck
grep -q '^0 homes' behind_neck
