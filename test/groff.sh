#!/bin/sh
# Has a real typesetter read the files that the built program, $PROGRAM, repairs.
set -eu

if ! command -v groff > /dev/null; then
  echo "groff isn't installed" > "$SKIP_FILE"
  exit 0
fi

printf 'pub-lic\nta-ble\npa-per\n' > words

# With so short a line, groff breaks each word wherever it can.
hyphenated_by() {
  printf '.hla test\n.hpf %s\n.hy 1\n.ll 1n\n.na\n.pl 1\npublic table paper\n' "$1" |
    groff -M . -T ascii -W break | tr '\n' ' ' | sed 's/- /-/g; s/ *$//'
}

for patterns in 'b1l' 'b9l' '\patterns{ b9l }' '\hyphenation{pro-ject}'; do
  printf '%s\n' "$patterns" > patterns
  rm -f repaired
  "$PROGRAM" patterns words --repair repaired --add-exceptions > report || [ $? = 1 ]
  grep -q 'repairs: 3 of 3 words' report
  found=$(hyphenated_by repaired)
  if [ "$found" != 'pub-lic ta-ble pa-per' ]; then
    echo "once $patterns is repaired, groff gives: $found"
    exit 1
  fi
done
