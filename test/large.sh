#!/bin/sh
# Runs a large spacecraft and a long flight through the built program, $PROGRAM.
set -eu

# 10 computers and 100 tasks in 50 functions, which use about 90% of the budgets with their
# standbys. Each device is connected to 4 computers.
awk 'BEGIN {
  printf "{\"computers\": ["
  for (c = 0; c < 10; c++) {
    printf "%s{\"name\": \"c%d\", \"budget\": 1000, \"devices\": [", c ? "," : "", c
    n = 0
    for (d = 0; d < 50; d++) if ((d + c * 3) % 10 < 4) printf "%s\"d%d\"", n++ ? "," : "", d
    printf "]}"
  }
  printf "], \"functions\": ["
  for (f = 0; f < 50; f++) {
    printf "%s{\"name\": \"f%d\", \"essential\": %s, \"tasks\": [", f ? "," : "", f, f < 15 ? "true" : "false"
    printf "{\"name\": \"drive%d\", \"cost\": %d, \"devices\": [\"d%d\"], \"warmup\": 2,", f, 40 + f * 37 % 19 * 5, f
    printf " \"standbys\": %d, \"standby_cost\": 20},", f < 20
    printf "{\"name\": \"think%d\", \"cost\": %d}]}", f, 30 + f * 53 % 23 * 5
  }
  printf "], \"shed_order\": ["
  for (f = 49; f >= 15; f--) printf "%s\"f%d\"", f < 49 ? "," : "", f
  print "]}"
}' > large.json

cat > day.json <<'END'
{"cycles": 5000, "loss_percent": 10, "faults": [
  {"type": "fail", "computer": "c0", "at": 500},
  {"type": "reset", "computer": "c1", "at": 1000, "cycles": 50},
  {"type": "fail", "computer": "c5", "at": 2000},
  {"type": "fail", "computer": "c8", "at": 3000}]}
END

"$PROGRAM" check large.json | grep -q 'f0, f1, .*, f49$'

"$PROGRAM" plan large.json --failed c0 --failed c5 --failed c8 > out
grep -q "^  f49: it doesn't fit beside" out
if grep 'ESSENTIAL\|gave up' out; then exit 1; fi

"$PROGRAM" survey large.json --failures 1 > out
[ "$(grep -c '^c[0-9]  *-  ' out)" = 10 ]

"$PROGRAM" run large.json day.json > out
[ "$(grep -c ' essential .*[0-9]  *served$' out)" = 15 ]

# The same spacecraft with one computer unheard, one deaf and one that keeps resetting.
awk 'BEGIN {
  printf "{\"cycles\": 5000, \"faults\": [{\"type\": \"miss\", \"from\": \"c3\", \"at\": 100},"
  printf "{\"type\": \"miss\", \"to\": \"c4\", \"at\": 200}, {\"type\": \"fail\", \"computer\": \"c0\", \"at\": 500}"
  for (at = 10; at < 5000; at += 7) printf ",{\"type\": \"reset\", \"computer\": \"c2\", \"at\": %d}", at
  print "]}"
}' > split.json

"$PROGRAM" run large.json split.json > out
[ "$(grep -c ' essential .*[0-9]  *served$' out)" = 15 ]
[ "$(grep -c 'gives up c2' out)" = 1 ]

# The same tasks at nine periods, with a frame of 100, on budgets that are a quarter of the size.
awk '{
  split("1 2 4 5 10 20 25 50 100", periods)
  gsub(/"budget": 1000/, "\"budget\": 250")
  count = split($0, parts, /"cost"/)
  for (t = 1; t < count; t++) {
    period = periods[t % 9 + 1]
    printf "%s\"period\": %d, \"phase\": %d, \"cost\"", parts[t], period, t * 7 % period
  }
  print parts[count]
}' large.json > periodic.json

"$PROGRAM" schedule periodic.json --failed c0 > out
[ "$(grep -c '^Cycle ' out)" = 100 ]
awk '/^  c/ { split($2, load, "/"); if (load[1] > 250) exit 1 }' out

for scenario in day.json split.json; do
  "$PROGRAM" run periodic.json $scenario > out
  [ "$(grep -c ' essential .*[0-9]  *served$' out)" = 15 ]
done

# Warm-up runs that take most of a computer, so that they often have to wait or move.
sed 's/"warmup": 2/&, "warmup_cost": 600/g' large.json > costly.json
"$PROGRAM" run costly.json day.json > out
grep -q 'no room for' out
[ "$(grep -c ' essential .*[0-9]  *served$' out)" = 15 ]
grep 'highest load' out | grep -o '[0-9]*/1000' | awk -F/ '$1 > 1000 { exit 1 } END { if (NR != 10) exit 1 }'

# A million cycles of the small one.
echo '{"cycles": 1000000, "loss_percent": 20}' > long.json
"$PROGRAM" run "$(dirname "$0")/../examples/satellite.json" long.json > out
grep -q '^  power  *essential  *1000000/1000000' out
