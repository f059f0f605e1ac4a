#!/bin/sh
# Checks a script and a runbook that are far larger than any station's.
set -eu

{
  echo 'import argparse'
  echo 'parser = argparse.ArgumentParser()'
  seq -f 'parser.add_argument("--option-%g")' 1000
  echo 'parser.parse_args()'
} > big.py
{
  seq -f 'Step %g: run `big.py --option-7 x`.' 10000
  echo "./big.py $(seq -s ' ' -f '--option-%g x' 1000)"
  echo "./big.py $(seq -s ' ' -f '--optoin-%g x' 1000)"
} > runbook.md

"$PROGRAM" runbook.md big.py | tail -n 1 > summary
echo '10,002 examples: 10,001 current, 1 stale, 0 unverified.' | diff - summary

# Lines that are joined, or that name a script many times, mustn't be read over and over.
{
  echo './big.py'
  seq -f '--option-%g x' 10000
  printf '\nThen run big.py\n'
  seq -f '--option-%g x' 10000
  echo "See $(yes big.py | head -n 10000 | tr '\n' ' ')"
} > wrapped.md

timeout 30 "$PROGRAM" wrapped.md big.py | tail -n 1 > summary
echo '2 examples: 0 current, 0 stale, 2 unverified.' | diff - summary

# Nor must lines with a # or a backtick, when it's asked whether a backslash is missing.
{
  printf '%s\n' './big.py \'
  seq -f '  --option-7 "#%g" \' 10000
  printf '  --option-7 x\n\nSee `this\n'
  seq -f '  --option-7 `%g`' 30000
} > marks.md

timeout 30 "$PROGRAM" marks.md big.py | tail -n 1 > summary
echo '1 example: 1 current, 0 stale, 0 unverified.' | diff - summary

# Helpers that each call the next twice mustn't take exponential time.
{
  echo 'import argparse'
  echo 'def f0(): pass'
  for depth in $(seq 60); do echo "def f$depth(): f$((depth - 1))(); f$((depth - 1))()"; done
  echo 'f60()'
  echo 'argparse.ArgumentParser().parse_args()'
} > layers.py
echo './layers.py' > layers.md

timeout 20 "$PROGRAM" layers.md layers.py > summary
echo '1 example: 1 current, 0 stale, 0 unverified.' | diff - summary
