#!/bin/sh
# Opens a round for 500 teams on the built server, which refuses a call that needs over 10 s of CPU.
set -eu

ADMIN_EMAIL=admin@example.com ADMIN_PASSWORD=a-long-password timeout 120 "$PROGRAM" 2> server.log &
server=$!
trap 'kill "$server"; wait "$server" || true' EXIT

call() {
  curl --silent --show-error --fail-with-body --output reply --cookie jar --cookie-jar jar \
    --header "content-type: application/json" --header "origin: $URL" \
    --data "$2" "$URL/_calls/$1" || { cat reply; exit 1; }
}

curl --silent --fail --retry 20 --retry-delay 1 --retry-connrefused --output reply "$URL/healthz"
call account/sign_in '{"email": "admin@example.com", "password": "a-long-password"}'
for number in $(seq 500); do
  call teams/add "{\"details\": {\"name\": \"Team $number\", \"area\": \"Hall 1\"}}"
done

call rounds/open "{\"month\": \"$(date +%Y-%m)\", \"due\": \"9999-12-31\"}"
call rounds/this_month '{}'
test "$(grep -o '"visitor"' reply | wc -l)" -eq 500
