#!/bin/sh
# Runs README.md's example against the built server, and looks for the figures that it promises.
set -e
readme=$(dirname "$0")/../README.md
block() { sed -n "/^\`\`\`$1\$/,/^\`\`\`\$/p" "$readme" | grep -v '^```'; }

export ADMIN_TOKEN=a-long-token-for-this-test
"$PROGRAM" 2> server.log &
trap "kill $!" EXIT

block sh > example.sh
block json > promised
sh -e example.sh > replies
test -s promised
while read -r figures; do grep -qF "$figures" replies; done < promised
