#!/bin/sh
# Runs the built program, $PROGRAM, with a clamp in every socket, for an even number of hours.
set -eu
hours=${1:-2}

# Circuit n draws n times 100 W, for one hour in every two. Odd ones have their clamps backward.
circuits=
clamps='{"socket": "M1", "on": "L2"}, {"socket": "M2", "on": "L3", "backward": true},
  {"socket": "M3", "on": "L1"}'
for n in $(seq 18); do
  load="{\"watts\": ${n}00, \"lag_degrees\": 60, \"on_seconds\": 3600, \"off_seconds\": 3600}"
  circuit="{\"name\": \"Room $n\", \"phase\": \"L$((n % 3 + 1))\", \"loads\": [$load]}"
  circuits="$circuits${circuits:+,}$circuit"
  if [ $((n % 2)) = 1 ]; then backward=true; else backward=false; fi
  clamps="$clamps, {\"socket\": \"C$((n * 7 % 18 + 1))\", \"on\": \"Room $n\", \"backward\": $backward}"
done
echo "{\"heater_watts\": 2000, \"circuits\": [$circuits], \"clamps\": [$clamps]}" > house.json

"$PROGRAM" house.json --for "${hours}h" > out
cat out
tr -d , < out | grep -qx "Cycles: $((hours * 180000)) measured 0 missing"

# Each figure is within 0.1% of what was drawn, and they add up to the watt-hour.
awk -v hours="$hours" '
  function watt_hours(text) { sub(/\./, "", text); return text + 0 }
  function is_close(got, drawn) { return got > 0.999 * drawn && got < 1.001 * drawn }
  /^Room/ { sum += watt_hours($3); right += is_close(watt_hours($3), 50 * hours * $2) }
  /^Unassigned remainder/ { sum += watt_hours($3) }
  /^Main total/ { total = watt_hours($3) }
  END { exit !(right == 18 && is_close(total, 8550 * hours) && sum == total) }
' out
