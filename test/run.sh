#!/bin/sh
# Tests the output and exit codes of the built program, $PROGRAM. It runs in an empty folder.
set -eu

"$PROGRAM" match < "$(dirname "$0")/../examples/feed.jsonl" > out
diff - out <<'END'
{"tender":"T-1","version":1,"suppliers":["ann@example.com","bo@example.com"]}
{"tender":"T-2","version":1,"suppliers":["cy@example.com"]}
END

code=0
echo '{"type":"tender"}' | "$PROGRAM" match 2> err || code=$?
[ "$code" = 1 ]
grep -q 'line 1 is invalid' err
