#!/bin/sh
# Tries the built program, $PROGRAM, with no devices. It runs in an empty folder.
set -eu

"$PROGRAM" --help | grep -q usage

echo "{\"devices\": {\"desk\": \"$URL\"}, \"outputs\": [], \"max_gain\": 0}" > rig.json
echo '{}' > show.json
code=0
"$PROGRAM" rig.json show.json 2> err || code=$?
[ "$code" = 2 ]
grep -q "desk can't be read" err

code=0
"$PROGRAM" rig.json . --save --replace 2> err || code=$?
[ "$code" = 2 ]
grep -q "it's a folder" err
[ "$(grep -c -e denied -e rig.json err)" = 0 ]
