#!/bin/sh
# Starts the built server with an admin and no mail settings. The admin can open a class, and
# whatever needs a mail is refused.
set -eu
unset SMTP SMTP_LOGIN MAIL_FROM SITE_URL
ADMIN_EMAIL=admin@example.com ADMIN_PASSWORD=a-password DATA="$PWD/data" timeout 120 "$PROGRAM" &
server=$!
trap 'kill "$server"' EXIT
curl --silent --fail --retry 30 --retry-delay 1 --retry-connrefused "$URL/healthz"

call() {
  curl --silent --show-error -b cookies -c cookies -H content-type:application/json -d "$2" "$URL/_calls/$1"
}

# Fails unless the call's reply has the text.
expect() {
  reply=$(call "$1" "$2")
  case $reply in *"$3"*) ;; *) echo "$1 replied $reply, which doesn't have $3"; exit 1 ;; esac
}

refusal="\"message\":\"This site can't send email yet.\""
expect account/join '{"name":"Ann","email":"ann@example.com","password":"a-password"}' "$refusal"
expect reset/send_link '{"email":"admin@example.com"}' "$refusal"

call account/sign_in '{"email":"admin@example.com","password":"a-password"}'
call classes/open '{"name":"Monday night"}'
expect classes/mine '{}' '"name":"Monday night"'
expect people/invite '{"name":"Dai","email":"dai@example.com","role":"player"}' "$refusal"
[ "$(call people/list '{}' | grep -o '"email":"[^"]*"')" = '"email":"admin@example.com"' ]
