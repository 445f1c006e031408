#!/bin/sh
# Checks that the built program, $PROGRAM, takes no more memory for many hours than for a minute.
set -eu
hours=${1:-6}

if ! env time -f %M -o peak true 2> /dev/null; then
  echo "it needs GNU time" > "${SKIP_FILE:-/dev/stderr}"
  exit 0
fi

# The load switches every second and there's every kind of fault, so that the rarer paths run often.
cat > house.json << 'END'
{"heater_watts": 2000, "supply": [{}],
 "circuits": [{"name": "Shop", "phase": "L1", "loads": [{"watts": 500, "off_seconds": 1}]}],
 "clamps": [{"socket": "M1", "on": "L1"}, {"socket": "C1", "on": "Shop"}],
 "faults": {"overrun": 0.1, "flipped_bit": 0.1, "skipped_sample": 0.1}}
END

echo '{"rates": [{"from": "00:00", "price": 1}, {"from": "02:00", "price": 2}]}' > tariff.json

peak_kilobytes() {
  env time -f %M -o peak "$PROGRAM" house.json "$@" > out && cat peak
}

check_growth() {
  short=$(peak_kilobytes --for 1m "$@")
  long=$(peak_kilobytes --for "${hours}h" "$@")
  echo "Peak memory: $short KB for a minute, and $long KB for $hours hours $*"

  # The peak may vary a little by itself. Keeping a byte a cycle would add 1,000 KB in six hours.
  [ "$long" -le $((short + 512)) ]
}

check_growth
check_growth --tariff tariff.json
