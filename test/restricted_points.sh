#!/bin/sh
# Tries to get at a restricted survey's points, as a program that imports the package might.
set -eu

mkdir -p tmp
program=tmp/misuse.stet
trap 'rm -f "$program"' EXIT

# Runs one statement on a restricted survey, and prints all that comes of it.
attempt() {
  cat > "$program" <<END
import json
import time { Date }
import transects { Point, Survey }

fn main() {
  date = Date.of(2020, 6, 1) else panic("a valid date")
  survey = Survey.restricted(date, [Point { x: 7771.0, y: 7772.0 }, Point { x: 7773.0, y: 7774.0 }])
  $1
}
END
  stet run "$program" 2>&1
}

refused() {
  if output=$(attempt "$1") || ! echo "$output" | grep -q "error: $2"; then
    echo "$1 should be refused as $2, but gave: $output"
    exit 1
  fi
}

refused 'Console.print("{survey}")' not-printable
refused 'Console.print("{survey == survey}")' not-comparable
refused 'Console.print(json.encode(survey))' unmet-trait
refused '_ = survey.access' private-field

traced=$(attempt 'trace(survey)')
if ! echo "$traced" | grep -q 2020-06-01 || echo "$traced" | grep -q '777[1-4]'; then
  echo "a trace should show the date and no coordinates, but gave: $traced"
  exit 1
fi
