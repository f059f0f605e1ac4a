# Overnight emergencies

## Captions have stopped
Look first with `captions.py status`. Set `--channel` to the one that's on air.

```
$ sudo ./captions.py restart --chan 4
$ sudo ./captions.py restart --cha 7 --force
```

## The ticker is frozen

    python3 ticker.py --feed wether --keyer <number>

## The studio is dark
Run `router.py --backup`, and then call the engineer.
