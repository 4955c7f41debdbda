#!/bin/sh
# Follows README.md's "Putting it online" in a clean checkout of the last commit. It makes the
# release, opens a class on it, backs that up, and looks for the class on the copy.
# It exits with 77 if this copy of Stet lacks the tools for `stet deploy`, once the rest has passed.
set -eu
work=$(mktemp -d)
server=
trap '[ -z "$server" ] || kill "$server"; rm -rf "$work"' EXIT
git clone --quiet "$(dirname "$0")/.." "$work/app"
cd "$work/app"

export PORT="${PORT:-18080}" ADMIN_EMAIL=admin@example.com ADMIN_PASSWORD=a-password

call() {
  curl --silent --show-error --fail -b "$work/cookies" -c "$work/cookies" \
    -H content-type:application/json -d "$2" "http://127.0.0.1:$PORT/_calls/$1"
}

serve() {
  DATA="$1" timeout 600 out/main &
  server=$!
  curl --silent --fail --retry 20 --retry-delay 1 --retry-connrefused "http://127.0.0.1:$PORT/healthz"
  call account/sign_in "{\"email\":\"$ADMIN_EMAIL\",\"password\":\"$ADMIN_PASSWORD\"}"
}

has_class() { call classes/mine '{}' | grep -q '"name":"Monday night"'; }

stet release --verify --target x86_64-linux-gnu
serve "$work/data"
call classes/open '{"name":"Monday night"}'
has_class
echo "The release starts, and a class was opened on it."

if ! stet deploy docker >"$work/deploy.log" 2>&1; then
  cat "$work/deploy.log"
  grep -q "isn't beside this stet" "$work/deploy.log"
  echo "Not tried: the Dockerfile and the backup, which need Stet's extra tools."
  exit 77
fi

out/backup --from "$work/data" --to "$work/copy"
kill "$server"
wait "$server" || true
serve "$work/copy"
has_class
echo "A server on the backup has the class."
