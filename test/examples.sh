#!/bin/bash
# Runs README.md's first example, and the officer's work that follows it, on the built server.
source "$(dirname "$0")/support/readme.sh"

stet() { :; }  # The program is already built.
without_counts() { sed 's/"count":-\?[0-9]*/"count":N/'; }

follow '## Trying it' > replies
shown=$(commands_under '## Trying it' | sed -n 's/^# //p' | without_counts)
[[ $shown ]] || fail "README.md shows no replies"
expect "$(without_counts < replies)" "$shown"

{ follow "### The officer's monthly routine"; follow '### Launching a plan'; } > replies
if grep '"error"' replies; then fail "a request was refused"; fi
expect "$(tail -n 1 replies)" '"charged":0.400000000,"period":2}'
stop
