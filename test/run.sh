#!/bin/sh
# Runs the built program, $PROGRAM, on real files. It starts in an empty folder.
set -eu

printf 'kind,name,introduced,removed\nsyntax,walrus,3.8,\n' > table.csv
printf 'image,python\nnew,3.10\nold,3.7\n' > images.csv
mkdir scripts
printf 'open("%s/ran", "w")\n(a := 1)\n' "$PWD" > scripts/real.py
ln -s real.py scripts/linked.py
ln -s nowhere.py scripts/dangling.py
ln -s ../table.csv scripts/outside.py
mkfifo scripts/pipe.py

code=0
"$PROGRAM" --table table.csv --images images.csv scripts > out || code=$?
test "$code" = 1
cat > expected <<'END'
Script       old   new   Oldest
             3.7   3.10
dangling.py  ?     ?     none
linked.py    FAIL  ok    3.10
outside.py   ?     ?     none
real.py      FAIL  ok    3.10
END
head -n 6 out | diff expected -

# Checking a script never runs it.
test ! -e ran

# A link to a folder isn't followed, so an import through one is unknown, wherever the link stands
# and wherever it leads.
mkdir -p linking/real linking/pkg linking/jobs outside
printf '(a := 1)\n' | tee linking/real/__init__.py > outside/__init__.py
touch linking/pkg/__init__.py
printf 'import common\n' | tee linking/beside.py > linking/jobs/elsewhere.py
printf 'import common.part\n' > linking/dotted.py
printf 'from pkg import common\n' > linking/inner.py
cat > expected <<'END'
beside.py          ?    ?     none
dotted.py          ?    ?     none
inner.py           ?    ?     none
jobs/elsewhere.py  ?    ?     none
END
for target in real ../outside nowhere; do
  ln -sfn "$target" linking/common
  ln -sfn "../$target" linking/pkg/common
  "$PROGRAM" --table table.csv --images images.csv linking > out || true
  sed -n 3,6p out | diff expected -
  if grep 'Not checked' out; then exit 1; fi

  code=0
  "$PROGRAM" --table table.csv --images images.csv --lib common linking 2> out || code=$?
  test "$code" = 2
done

# A link that gives a script a shorter name doesn't hide it from an import.
mkdir short
printf 'import tool\n' > short/a.py
touch short/tool.py
ln -s tool.py short/tool
"$PROGRAM" --table table.csv --images images.csv short > out

# README.md's example runs as shown.
project=$(dirname "$0")/..
arguments=$(sed -n 's/^    tmp\/main //p' "$project/README.md")
awk '/^```/ { fences++; next } fences == 1' "$project/README.md" > expected
(cd "$project" && "$PROGRAM" $arguments) | diff expected -

# README.md's command prints a row that's accepted, with a package that has no __init__.py, and with
# nothing from the folder that it's run in.
mkdir -p site/spaced/part site/not-a-name laptop
touch site/single.py here.py
printf 'import single, spaced.part\nimport here\n' > laptop/a.py
command=$(sed -n 's/^    python \(-c .*\) cart-a$/\1/p' "$project/README.md")
echo image,system,modules > installed.csv
PYTHONPATH=site sh -c "python3 $command new" >> installed.csv
"$PROGRAM" --table table.csv --images images.csv --installed installed.csv laptop > out || true
test "$(grep "isn't installed" out)" = "  a.py:2: the module here isn't installed"
