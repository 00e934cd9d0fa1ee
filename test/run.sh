#!/bin/sh
# Runs the built program, $PROGRAM, on real files. It starts in an empty folder.
set -eu

printf 'kind,name,introduced,removed\nsyntax,walrus,3.8,\n' > table.csv
printf 'image,python\nnew,3.10\nold,3.7\n' > images.csv
mkdir scripts
printf 'open("%s/ran", "w")\n(a := 1)\n' "$PWD" > scripts/real.py
ln -s real.py scripts/linked.py
ln -s nowhere.py scripts/dangling.py
ln -s ../table.csv scripts/outside.py
mkfifo scripts/pipe.py

code=0
"$PROGRAM" --table table.csv --images images.csv scripts > out || code=$?
test "$code" = 1
cat > expected <<'END'
Script       old   new   Oldest
             3.7   3.10
dangling.py  ?     ?     none
linked.py    FAIL  ok    3.10
outside.py   ?     ?     none
real.py      FAIL  ok    3.10
END
head -n 6 out | diff expected -

# Checking a script never runs it.
test ! -e ran
