#!/bin/bash
# Updates 200 simulated controllers over real sockets, with lost datagrams and a kill of the server.
set -e
trap 'kill $server $simulator 2> /dev/null || true' EXIT
export GROVE_KEY='a key for this test only'

# Controller 1 relays for 2 to 10, and each of those for about 20 more.
controllers='{"id": 1}' listed='{"id": 1}'
for id in $(seq 2 200); do
  if [ "$id" -le 10 ]; then route=1; else route="1, $((id % 9 + 2))"; fi
  controllers+=", {\"id\": $id, \"route\": [$route], \"restart_seconds\": 1}"
  listed+=", {\"id\": $id}"
done

head -c 1500 /dev/urandom > image.bin
echo "{\"controllers\": [$controllers]}" > valley.json
cat > grove.json << END
{
  "release": {"image": "image.bin", "version": 2, "oldest_relayed": 2},
  "office_allowance": 150, "allowance": 150, "controllers": [$listed]
}
END

start_server() {
  "$PROGRAM" serve --listen "127.0.0.1:$PORT" --config grove.json &
  server=$!
}

start_server
timeout 180 "$PROGRAM" simulate --server "127.0.0.1:$PORT" --controllers valley.json --loss 2 > events &
simulator=$!

sleep 3
kill -9 $server
wait $server || true
start_server

wait $simulator
grep 'will boot version 2' events | tail -n 1 | grep 'controller 1 '
"$PROGRAM" status --server "127.0.0.1:$PORT" > report
grep '200 of 200 controllers updated' report
