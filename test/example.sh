#!/bin/sh
# Runs the built program, $PROGRAM, on the files in example/.
set -eu
cp "$(dirname "$0")"/../example/*.fodt .

summary=$("$PROGRAM" draft.fodt amara.fodt jonas.fodt --out collated)
test "$summary" = '4 comments: 2 placed, 1 for an editor to place, 1 not found'
grep -qF '[#2] Jonas Lindqvist' collated/annotated.fodt
grep -qF 'Tide gauges are unreliable before 1950.' collated/responses.fodt

# The order of the copies doesn't change the draft.
"$PROGRAM" draft.fodt jonas.fodt amara.fodt --out reversed > /dev/null
cmp collated/annotated.fodt reversed/annotated.fodt

# A second round, with README.md's line from an editor.
line='<text:p>Place: as they erode. Coastal flooding will become more frequent.</text:p>'
sed "s|One of these:</text:p>|&$line|" collated/responses.fodt > filled.fodt
summary=$("$PROGRAM" collated/annotated.fodt amara.fodt jonas.fodt --earlier filled.fodt --out second)
test "$summary" = '4 comments: 3 placed, 0 for an editor to place, 1 not found
Earlier rows: 4 matched, 0 unmatched, 0 with a response'

# Two authors' tables, with a response in each.
empty='<text:p text:style-name="Plain"></text:p>'
sed "s|$empty|<text:p>Accepted.</text:p>|1" collated/responses.fodt > sea.fodt
sed "s|$empty|<text:p>Noted.</text:p>|2" collated/responses.fodt > land.fodt
summary=$("$PROGRAM" collated/annotated.fodt amara.fodt jonas.fodt \
  --earlier sea.fodt --earlier land.fodt --out pooled)
test "$summary" = '4 comments: 2 placed, 1 for an editor to place, 1 not found
Earlier rows: 4 matched, 0 unmatched, 2 with a response'

# A folder that can't be made is named.
if "$PROGRAM" draft.fodt amara.fodt --out no/such 2> errors; then exit 1; fi
grep -qF 'no/such: no such file or folder' errors
