#!/bin/sh
# Plans 60 wells on 12 flowlines and 6 risers, with both gas and water short, and checks the rules
# again from the printed report alone.
set -eu

awk -f "$(dirname "$0")/sixty_wells.awk" > platform.json

"$PROGRAM" platform.json > report

tr -d , < report | awk '
  function need(holds, what) { if (!holds) { print "line " NR ": " what; failed = 1 } }
  /^$/ { section = "" }
  /^Water / { total_water = $2 }
  /^Valve settings/ { section = "valves" }
  /^If / { section = "cutback"; lost = $2; left[lost] = $5 }
  section == "valves" && /^W[0-9]/ && $2 != "shut" {
    need($3 == $2 * 5000, "the gas is not in whole steps")
    need($3 > 20000 && $3 <= 130000, "the gas is outside the range of the valve")
    steps[$1] = $2; gas += $3; water += $5; open++
  }
  section == "cutback" && /^W[0-9]/ {
    need($3 == steps[$1] && ($4 == "shut" || $4 < $3), "this is not a cut from the plan")
    need(!cut[lost, $1]++, "this valve is turned twice")
    need($4 == "shut" || $4 * 5000 > 20000, "this cut goes below the minimum")
    need($7 <= 11000, "a stage has too much water")
    freed[lost] += ($3 - $4) * 5000
    need(NF == 4 || (NF == 7 && $5 == gas - freed[lost]), "the total is not what the cuts leave")
  }
  END {
    need(open >= 20 && gas > 2300000 && total_water > 10900, "the plan leaves its limits unused")
    need(gas <= 2403000, "there is not that much gas")
    need(total_water <= 11000, "there is too much water")
    need((water - total_water) ^ 2 <= (0.05 * (open + 1)) ^ 2, "the water does not add up")
    need(left["K1"] == 901000 && gas - freed["K1"] <= 901000, "too little is cut for K1")
    need(left["K2"] == 1502000 && gas - freed["K2"] <= 1502000, "too little is cut for K2")
    exit failed
  }' || { cat report; exit 1; }

# Replans it from settings that take too much gas and make too much water, with some valves held,
# and follows the printed turns.
awk '
  /"separator_bar"/ { $0 = $0 " \"max_turns\": 30," }
  /"name": "W/ { $0 = $0 " \"steps_now\": " 6 + n * 7 % 15 "," (n % 10 ? "" : " \"hold\": true,"); n++ }
  { print }' platform.json > today.json

"$PROGRAM" today.json > report

tr -d , < report | awk '
  function need(holds, what) { if (!holds) { print "line " NR ": " what; failed = 1 } }
  /^$/ { section = "" }
  /^Valve settings/ { section = "plan" }
  /^Today/ { section = "today" }
  /^To reach/ { section = "turns" }
  /^Breaks/ { breaks = $0 }
  !/^W[0-9]/ { next }
  section == "plan" { planned[$1] = $2 + 0 }
  section == "today" { steps[$1] = $2 + 0; gas += $3 }
  section == "turns" {
    need($1 !~ /0$/, "this valve is held")
    need($3 + 0 == steps[$1] && $4 + 0 == planned[$1] && $3 != $4, "this is not a turn to the plan")
    steps[$1] = $4 + 0; gas += ($4 - $3) * 5000; water = $7; turns++
    need(NF == 4 || ($5 == gas && gas <= 2403000 && $7 <= 11000), "this stage breaks a limit")
  }
  END {
    need(breaks ~ /gas.*water/, "today should break both limits")
    need(turns > 0 && turns <= 30, "there are too many turns, or none")
    need(water > 10900, "the plan leaves its water handling unused")
    for (well in planned) need(steps[well] == planned[well], well " does not reach the plan")
    exit failed
  }' || { cat report; exit 1; }
