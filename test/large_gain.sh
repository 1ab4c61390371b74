#!/bin/sh
# Replans 60 wells, of which a third are open today, with and without a minimum that's out of reach.
set -eu

awk -f "$(dirname "$0")/sixty_wells.awk" | awk '
  /"separator_bar"/ { $0 = $0 " \"max_turns\": 3," }
  /"name": "W/ { $0 = $0 " \"steps_now\": " (n++ % 3 ? 0 : 12) "," }
  { print }' > today.json
sed 's/"separator_bar"/"min_gain_sm3d": 5000, &/' today.json > minimum.json

"$PROGRAM" today.json > before
"$PROGRAM" minimum.json > report
cat report

# The wells' rows in the section of a report that starts with these words.
rows() { sed -n "/^$1/,/^\$/p" "$2" | grep '^W[0-9]'; }

gain=$(sed -n 's/.*which the plan changes by +//p' before)
grep -qxF 'To reach the plan, turn nothing.' report
grep -qxF "Turning 3 valves would add $gain Sm3/d of oil, under the minimum of 5,000." report
test "$(rows 'Valve settings' report)" = "$(rows Today before)"
rows Why report | grep -q 'it would add too little oil'
