#!/bin/bash
# Plays against the built server, kills it, and checks that what it confirmed is still there.
# The test runner sets PROGRAM and PORT.
set -e
trap 'kill "$server" 2> /dev/null || true' EXIT

# Reads one reply, which ends at an empty line, into $reply.
read_reply() {
  reply=
  while IFS= read -r -t 20 line <&3 && [ -n "$line" ]; do reply+="$line"$'\n'; done
}

# Sends the line $1, and fails unless the reply contains $2.
say() {
  printf '%s\n' "$1" >&3
  read_reply
  [[ "$reply" == *"$2"* ]] || { echo "$1 gave: $reply"; exit 1; }
}

start_and_connect() {
  "$PROGRAM" --listen "127.0.0.1:$PORT" --data data &
  server=$!
  for _ in $(seq 200); do
    (exec 3<> "/dev/tcp/127.0.0.1/$PORT") 2> /dev/null && break
    sleep 0.1
  done
  exec 3<> "/dev/tcp/127.0.0.1/$PORT"
  read_reply
}

start_and_connect
say 'new okafor' 'return okafor '
way_back=$(grep 'return okafor ' <<< "$reply")

kill -9 "$server"
wait "$server" 2> /dev/null || true
start_and_connect
say "$way_back" 'Welcome back'

kill "$server"
wait "$server" || { echo "it didn't exit cleanly on SIGTERM"; exit 1; }
