#!/bin/bash
# Runs README.md's own commands for backing up and restoring, on the built server.
source "$(dirname "$0")/support/readme.sh"

start() {
  env "$@" tmp/main &
  curl -sf --retry 30 --retry-delay 1 --retry-connrefused "$URL/healthz" > /dev/null
}

eval "$(commands_under '## Trying it' | grep '^port=\|^call()\|^login()')"

start OFFICER_NAME=olga OFFICER_PASSWORD='a long password'
olga=$(login '{"name":"olga","password":"a long password"}')
call $olga PUT /categories '{"categories":[{"name":"region","values":["north","south"]}]}' > /dev/null
expect "$(call $olga PUT /limit '{"limit":5}')" '"limit":5.0'
expect "$(call $olga PUT /budgets '{"group":{},"budget":1}')" '"budget":1.0'
call $olga POST /subscribers '{"subscribers":[{"id":"s1","values":{"region":"north"}}]}'
call $olga POST /analysts '{"name":"ann","password":"another password"}' > /dev/null
ann=$(login '{"name":"ann","password":"another password"}')
stop
follow '### Backing up'

start
expect "$(call $ann POST /questions '{"group":{},"margin":3}')" '"charged":0.857142858'
for removed in analysts/ann subscribers/s1; do
  [[ -z $(call $olga DELETE /$removed '') ]] || fail "$removed wasn't removed"
done
stop

# The steps are for an ordinary shell, where a missing argument is empty.
set +u
follow '### Restoring a backup'
set -u

start
status() { curl -s -o /dev/null -w '%{http_code}' -X "$2" "$URL$3" -H "Authorization: Bearer $1"; }
for token in $olga $ann; do expect "$(status $token GET /periods)" 401; done
expect "$(status $rita DELETE /subscribers/s1)" 404
expect "$(call $rita GET /periods '')" '"limit":4.000000000'
expect "$(call $rita POST /questions '{"group":{},"margin":3}')" '"error":"over_budget"'
expect "$(call $rita POST /questions '{"group":{},"margin":3,"period":1}')" '"error":"period_closed"'
stop
