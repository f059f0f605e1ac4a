#!/bin/sh
# Checks a script and a runbook that are far larger than any station's.
set -eu

{
  echo 'import argparse'
  echo 'parser = argparse.ArgumentParser()'
  seq -f 'parser.add_argument("--option-%g")' 1000
  echo 'parser.parse_args()'
} > big.py
{
  seq -f 'Step %g: run `big.py --option-7 x`.' 10000
  echo "./big.py $(seq -s ' ' -f '--option-%g x' 1000)"
  echo "./big.py $(seq -s ' ' -f '--optoin-%g x' 1000)"
} > runbook.md

"$PROGRAM" runbook.md big.py | tail -n 1 > summary
echo '10,002 examples: 10,001 current, 1 stale, 0 unverified.' | diff - summary

# Lines that are joined, or that name a script many times, mustn't be read over and over.
{
  echo './big.py'
  seq -f '--option-%g x' 10000
  printf '\nThen run big.py\n'
  seq -f '--option-%g x' 10000
  echo "See $(yes big.py | head -n 10000 | tr '\n' ' ')"
} > wrapped.md

timeout 30 "$PROGRAM" wrapped.md big.py | tail -n 1 > summary
echo '2 examples: 0 current, 0 stale, 2 unverified.' | diff - summary

# Nor must lines with a # or a backtick, when it's asked whether a backslash is missing.
{
  printf '%s\n' './big.py \'
  seq -f '  --option-7 "#%g" \' 10000
  printf '  --option-7 x\n\nSee `this\n'
  seq -f '  --option-7 `%g`' 30000
} > marks.md

timeout 30 "$PROGRAM" marks.md big.py | tail -n 1 > summary
echo '1 example: 1 current, 0 stale, 0 unverified.' | diff - summary

# Nor must a command that goes on at the second prompt.
{
  printf '%s\n' 'me@mac ~ % ./big.py \'
  seq 20000 | awk '{ print "> --option-7 \\\n> x" $1 " \\" }'
  echo '> > log'
} > pasted.md

timeout 30 "$PROGRAM" pasted.md big.py | tail -n 1 > summary
echo '1 example: 1 current, 0 stale, 0 unverified.' | diff - summary

# Nor must comments be, between a command and its options.
{
  printf '%s\n' '```' './big.py'
  seq -f '  # note %g' 20000
  seq 20000 | awk '{ print "  --option-7 x\n  # note " $1 }'
} > comments.md

timeout 30 "$PROGRAM" comments.md big.py | tail -n 1 > summary
echo '1 example: 0 current, 0 stale, 1 unverified.' | diff - summary

# Helpers that each call the next twice mustn't take exponential time.
{
  echo 'import argparse'
  echo 'def f0(): pass'
  for depth in $(seq 60); do echo "def f$depth(): f$((depth - 1))(); f$((depth - 1))()"; done
  echo 'f60()'
  echo 'argparse.ArgumentParser().parse_args()'
} > layers.py
echo './layers.py' > layers.md

timeout 20 "$PROGRAM" layers.md layers.py > summary
echo '1 example: 1 current, 0 stale, 0 unverified.' | diff - summary

# 500 scripts share a file of 2,000 lines, with some of each kind that once took quadratic time.
mkdir station shared
{
  echo 'CHANNELS = ['
  seq -f '    "channel-%g",' 400
  echo ']'
  for n in $(seq 200); do printf 'try: import m%s\nexcept ImportError: m%s = None\n' "$n" "$n"; done
  for n in $(seq 200); do printf '@cache\ndef f%s(x): return x in CHANNELS\n' "$n"; done
  echo 'def add(p):'
  echo '    commands = p.add_subparsers()'
  seq -f '    p.add_argument("--option-%g")' 400
  seq -f '    commands.add_parser("job-%g").set_defaults(run=f1)' 400
} > shared/common.py
for n in $(seq 500); do
  echo 'import argparse, common; p = argparse.ArgumentParser(); common.add(p); p.parse_args()' > "station/s$n.py"
done
seq -f './s%g.py --option-7 x job-7' 500 > station.md

timeout 30 "$PROGRAM" station.md station --lib shared > summary
echo '500 examples: 500 current, 0 stale, 0 unverified.' | diff - summary

# A chain of imports may be longer than Python itself allows.
for n in $(seq 1000); do echo "from link$((n - 1)) import p" > "shared/link$n.py"; done
echo 'import argparse; p = argparse.ArgumentParser()' > shared/link0.py
echo 'from link1000 import p; p.parse_args()' > chain.py
echo './chain.py' > chain.md

timeout 20 "$PROGRAM" chain.md chain.py --lib shared > summary
echo '1 example: 1 current, 0 stale, 0 unverified.' | diff - summary

# A block's values mustn't be copied for each line, or gone through at the end of each branch.
{
  echo '```'
  seq 20000 | awk '{ print "V" $1 "=x\nfor n in 1; do\nW=7\n./small.py $V1 $W $V" $1 "\ndone" }'
} > values.md
echo 'import argparse; p = argparse.ArgumentParser(); p.add_argument("x", nargs=3); p.parse_args()' > small.py

timeout 30 "$PROGRAM" values.md small.py > summary
echo '20,000 examples: 20,000 current, 0 stale, 0 unverified.' | diff - summary
