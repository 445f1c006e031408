#!/bin/sh
# Runs the built program, $PROGRAM, with a clamp in every socket, for an even number of hours.
set -eu
hours=${1:-2}

# Circuit n draws n times 100 W, for one hour in every two. Odd ones have their clamps backward.
circuits=
clamps='{"socket": "M1", "on": "L2"}, {"socket": "M2", "on": "L3", "backward": true},
  {"socket": "M3", "on": "L1"}'
for n in $(seq 18); do
  load="{\"watts\": ${n}00, \"lag_degrees\": 60, \"on_seconds\": 3600, \"off_seconds\": 3600}"
  circuit="{\"name\": \"Room $n\", \"phase\": \"L$((n % 3 + 1))\", \"loads\": [$load]}"
  circuits="$circuits${circuits:+,}$circuit"
  if [ $((n % 2)) = 1 ]; then backward=true; else backward=false; fi
  clamps="$clamps, {\"socket\": \"C$((n * 7 % 18 + 1))\", \"on\": \"Room $n\", \"backward\": $backward}"
done
echo "{\"heater_watts\": 2000, \"circuits\": [$circuits], \"clamps\": [$clamps]}" > house.json

"$PROGRAM" house.json --for "${hours}h" > out
cat out
tr -d , < out | grep -qx "Cycles: $((hours * 180000)) measured 0 missing"

# Each figure is within 0.1% of what was drawn, and they add up to the watt-hour.
awk -v hours="$hours" '
  function watt_hours(text) { sub(/\./, "", text); return text + 0 }
  function is_close(got, drawn) { return got > 0.999 * drawn && got < 1.001 * drawn }
  /^Room/ { sum += watt_hours($3); right += is_close(watt_hours($3), 50 * hours * $2) }
  /^Unassigned remainder/ { sum += watt_hours($3) }
  /^Main total/ { total = watt_hours($3) }
  END { exit !(right == 18 && is_close(total, 8550 * hours) && sum == total) }
' out

# The same again, with 12 rates of two hours each. The nth from 01:00 has a price of n.
rates=
for n in $(seq 12); do
  rates="{\"from\": \"$(printf %02d $((2 * n - 1))):00\", \"price\": $n}${rates:+,}$rates"
done

# In the idle hours, noise counts a few watt-hours as exported, so those mustn't be worth much.
echo "{\"rates\": [$rates], \"export_price\": 0.5, \"standing_charge\": 24}" > tariff.json

"$PROGRAM" house.json --for "${hours}h" --tariff tariff.json --start 23:00 > billed
lines=$(wc -l < out)
head -n "$lines" billed | cmp - out
tail -n "+$((lines + 1))" billed | tee bill

# Each cost is within 0.1% of what it should be, and both tables add up to the cent.
awk -v hours="$hours" -v main="$(awk '/^Main total/ { print $3 }' out)" '
  function units(text) { sub(/\./, "", text); return text + 0 }
  function is_close(got, due) { return got > 0.999 * due && got < 1.001 * due }
  BEGIN { for (turn = 0; turn < hours / 2; turn++) prices += (turn + 11) % 12 + 1 }
  /^Circuit/ { by_circuit = 1 }
  /^(From|Exported)/ { energy += units($(NF - 1)); sum += units($NF) }
  /^Room/ { sum += units($3); right += is_close(units($3), 10 * $2 * prices) }
  /^Unassigned remainder/ { sum += units($3) }
  /^Standing charge/ { sum += 100 * hours }
  /^Total/ { totals += sum == units(by_circuit ? $2 : $3); sum = 0 }
  END { exit !(right == 18 && totals == 2 && energy == units(main)) }
' bill

# Once more, with all 18 as a group. In each table, its row has their sum, and no other row changes.
"$PROGRAM" house.json --for "${hours}h" --tariff tariff.json --start 23:00 --group room > grouped
grep '^room' grouped
grep -v '^Room' billed | tr -s ' ' > others
grep -v '^room' grouped | tr -s ' ' | cmp - others
awk '
  function units(text) { sub(/\./, "", text); return text + 0 }
  FNR == 1 { table = 0 }
  /^Circuit/ { table++ }
  /^Room/ { sum[table] += units($3) }
  /^room \(18 circuits\)/ { right += units($4) == sum[table] }
  END { exit right != 2 }
' billed grouped
