#!/bin/sh
# Tests the built program, $PROGRAM, with real sockets and signals. It runs in an empty folder.
set -eu

box() { "$PROGRAM" --dir box "$@"; }

# Waits up to 20 seconds for a command to succeed.
wait_for() {
  for _ in $(seq 200); do
    if "$@" > /dev/null 2>&1; then return; fi
    sleep 0.1
  done
  echo "still not true: $*"
  exit 1
}

start() {
  "$PROGRAM" --dir box serve --config "$1" &
  daemon=$!
  wait_for box status
}

says() { grep -qF -- "$2" "box/incidents/00000$1.json"; }
numbers() { tail -n +2 "box/incidents/00000$1.csv" | cut -d, -f4 | xargs; }

channels='"channels": [{"name": "oxygen", "thresholds": [{"trip": 1000, "recover": 800}], "silence_ms": 2000}]'
echo "{\"before_ms\": 2000, \"after_ms\": 2000, $channels}" > short.json
echo "{\"after_ms\": 600000, $channels}" > long.json
trap 'kill -KILL ${daemon:-} ${reader:-} 2> /dev/null || true' EXIT

# A hovering reading triggers once. The repeat is dropped, and the skipped number is a gap.
start short.json
box layer 41
printf '1 700\n2 1001\n2 1001\n3 999\n5 1002\nend\n' | box feed oxygen
wait_for says 1 '"state": "complete"'
says 1 '"layer": 41'
says 1 '"count": 1'
says 1 '"first": 4'
test "$(numbers 1)" = '1 2 3 5'

if box serve --config short.json; then echo "a second daemon started"; exit 1; fi
kill -TERM $daemon
wait $daemon

# A daemon that was paused doesn't take its reader for silent.
start long.json
(n=0; while echo "$n 700"; do n=$((n + 1)); sleep 0.05; done) | "$PROGRAM" --dir box feed oxygen &
reader=$!
wait_for sh -c "'$PROGRAM' --dir box status | grep '\"readers\": 1'"
kill -STOP $daemon
sleep 3
kill -CONT $daemon
sleep 0.3
box status | grep -qF '"open_incident": null'

# A reader that's killed is a fault, and the incident outlasts a daemon that's killed.
kill -KILL $reader
wait_for says 2 "process $reader of"
says 2 reader_gone
kill -USR1 $daemon
wait_for says 2 SIGUSR1
held=$(numbers 2)
test -n "$held"
kill -KILL $daemon
wait $daemon || true

start long.json
wait_for says 2 '"state": "interrupted"'
test "$(numbers 2)" = "$held"
kill -INT $daemon
wait $daemon
