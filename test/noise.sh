#!/bin/sh
# Runs the built program, $PROGRAM, through loud noise for a simulated day.
set -eu

# A house with no generator pays for its 2.4 kWh, and exports under 1% of that.
cat > house.json << 'END'
{"heater_watts": 2000, "noise_amps": 5,
 "circuits": [{"name": "Fridge", "phase": "L1", "loads": [{"watts": 100}]},
   {"name": "Shed", "phase": "L2"}, {"name": "Loft", "phase": "L3"}],
 "clamps": [{"socket": "M1", "on": "L1"}, {"socket": "M2", "on": "L2"}, {"socket": "M3", "on": "L3"}]}
END
echo '{"rates": [{"from": "00:00", "price": 0.3}]}' > tariff.json

"$PROGRAM" house.json --for 24h --tariff tariff.json | tee out
awk '
  /^Exported/ { exported = -$2 }
  /^Total/ { total = $2 }
  END { exit !(exported < 0.024 && 0.71 <= total && total <= 0.73) }
' out

# A steady 10 W reads within 0.020 of its 0.240 kWh, whichever way round its clamp is.
for backward in false true; do
  cat > house.json << END
{"heater_watts": 2000, "noise_amps": 10, "supply": [{}],
 "circuits": [{"name": "Router", "phase": "L1", "loads": [{"watts": 10}]}],
 "clamps": [{"socket": "M1", "on": "L1"}, {"socket": "C1", "on": "Router", "backward": $backward}]}
END
  "$PROGRAM" house.json --for 24h | tee out
  awk '/^Router/ { used = $2 } END { exit !(0.220 <= used && used <= 0.260) }' out
done
