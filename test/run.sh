#!/bin/sh
# Tests the output and exit codes of the built program, $PROGRAM. It runs in an empty folder.
set -eu

# Runs a command, saves what it prints in the files out and err, and checks its exit code.
expect_exit() {
  expected_code=$1
  shift
  code=0
  "$@" > out 2> err || code=$?
  if [ "$code" != "$expected_code" ]; then
    echo "$*: expected exit code $expected_code, but got $code: $(cat err)"
    exit 1
  fi
}

expect_text() {
  grep -qF -- "$2" "$1" || { echo "expected '$2' in $1, but got: $(cat "$1")"; exit 1; }
}

# Each of these would leave a file behind if it were run.
mkdir scripts
cat > scripts/ticker.py <<'END'
import argparse
open("script-ran", "w")
parser = argparse.ArgumentParser()
parser.add_argument("--speed", type=int)
parser.parse_args()
END
cat > runbook.md <<'END'
```
python3 scripts/ticker.py --speed 3 > redirection-ran; touch neighbor-ran
python3 scripts/ticker.py --speed $(touch substitution-ran)
python3 scripts/ticker.py --sped 3
```
END
expect_exit 1 "$PROGRAM" runbook.md scripts
expect_text out '3 examples: 1 current, 1 stale, 1 unverified.'
test "$(echo *-ran)" = '*-ran'

ln -s ticker.py scripts/crawl.py
ln -s .. scripts/parent
echo './crawl.py --speed 3' > linked.md
expect_exit 0 "$PROGRAM" linked.md scripts

cp scripts/ticker.py outside.py

# A link with no extension may not be a script, so it only counts where an example runs it.
ln -s ../outside.py scripts/alerts
expect_exit 0 "$PROGRAM" linked.md scripts
printf './crawl.py --speed 3\n./alerts --sped 3\n' > alerts.md
expect_exit 3 "$PROGRAM" alerts.md scripts
expect_text out './alerts may not be read'

ln -s ../outside.py scripts/outside.py
expect_exit 3 "$PROGRAM" linked.md scripts
expect_text out 'scripts/outside.py: it may not be read'

# A shared file isn't run either, and is found however its path is spelled.
mkdir -p tv/east tv/west tv/bin
printf 'open("shared-ran", "w")\nNAME = "--east"\n' > tv/east/common.py
echo 'NAME = "--west"' > tv/west/common.py
cat > tv/east/feed.py <<'END'
import argparse, common
parser = argparse.ArgumentParser()
parser.add_argument(common.NAME)
parser.parse_args()
END
echo './east/feed.py --east 1' > feed.md
expect_exit 0 "$PROGRAM" feed.md tv/west/../east/feed.py "$PWD/tv/east/common.py" --lib tv/west
expect_exit 0 "$PROGRAM" feed.md tv/east/feed.py --lib=tv/west --lib ./tv/east/
test "$(echo *-ran)" = '*-ran'

# Python looks beside the file that a script's symbolic link leads to, but beside a hard link itself.
ln -s ../east/feed.py tv/west/linked.py
ln tv/east/feed.py tv/west/feed.py
printf './west/linked.py --east 1\n./west/feed.py --west 1\n./east/feed.py --east 1\n' > links.md
expect_exit 0 "$PROGRAM" links.md tv

# A module's link counts where it lies.
cp tv/east/feed.py tv/bin/
ln -s ../east/common.py tv/bin/common.py
echo './bin/feed.py --east 1' > bin.md
expect_exit 0 "$PROGRAM" bin.md tv --lib tv/west
expect_exit 0 "$PROGRAM" bin.md tv/bin/*.py --lib tv/west

# One that may not be read still hides the --lib's file of that name.
expect_exit 3 "$PROGRAM" bin.md tv/bin --lib tv/west
expect_text out '0 current, 0 stale, 1 unverified.'

echo './stdin --speed 3' > pipe.md
cat scripts/ticker.py | expect_exit 0 "$PROGRAM" pipe.md /dev/stdin

expect_exit 2 "$PROGRAM" missing scripts
expect_text err 'no such file or folder'

expect_exit 0 "$PROGRAM" --help
expect_text out usage
