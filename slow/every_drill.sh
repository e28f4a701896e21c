#!/bin/sh
# Holds every reading and rhythm that the page can give to the simulation's answer: three quakes, 9,999 drills
# and any sensors. Run it after a change to the filters, the sensors or the simulation. It takes
# about five minutes on four cores.
#
# `stet test` runs every .tests file in the project, so these tests are written to a copy of it.
set -eu
cd "$(dirname "$0")/.."
copy=$(mktemp -d)
trap 'rm -rf "$copy"' EXIT
cp -R site/src/drill site/src/rules "$copy"
cd "$copy"

for part in 1 2 3 4; do
  cat > "part$part.tests" <<END
import ./drill/answer_key { AnswerKey }
import ./drill/quake { Quake }

test "every fourth drill from $part reads true with any sensors" {
  set_time_limit(1h)
  var faults = List<Text>()
  for quake in Quake.all {
    for number in $part..=9999 by 4 {
      key = AnswerKey(quake, number)
      for fault in key.faults_with_any_sensors() + key.rhythm_faults() {
        faults.push("{quake.name} {number}, {fault}")
      }
    }
  }

  expect faults == []
}
END
  stet test --optimized "part$part.tests" &
  running="${running:-} $!"
done

status=0
for process in $running; do wait "$process" || status=1; done
exit $status
