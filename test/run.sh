#!/bin/sh
set -eu
# Runs the built program, $PROGRAM, on a file and on a pipe. It starts in an empty folder.

cat > site.json <<'END'
{
  "rules": {"min_area": 250, "min_frontage": 10, "setbacks": {"front": 5, "side": 1, "rear": 6}},
  "houses": [{"name": "Ash", "width": 8, "depth": 10, "share": 1}],
  "blocks": [{"name": "A", "outline": [[0, 0], [108, 0], [108, 50], [0, 50]]}]
}
END

"$PROGRAM" site.json > from_file
grep -qxF '20 homes. Lots cover 5400.00, and 0.00 is left over.' from_file
cat site.json | "$PROGRAM" - | diff from_file -

code=0
echo '{}' | "$PROGRAM" - 2> err || code=$?
[ "$code" = 1 ]
grep -q '^lots: .*rules' err
