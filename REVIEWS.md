# Reviews

## 2027-01-08, at 2042478
I read the code, and ran the built program on about 100 small runbooks: variables under prompts, branches, loops and other shells, `python -m`, relative imports, scripts that share a name, and odd layouts. I compared 74 commands on 37 awkward scripts with real runs of Python 3.11. 90,000 random blocks caused no panic. Large input, such as 20,000 stale examples or a line of 3 MB, took under a second.

### Bugs, worst first
Each runbook below is one fenced block, unless it says otherwise. ticker.py requires `--channel`, which takes 2, 4 or 7.

**1. `python -m` is judged by the wrong file.** The folder has the package `crawl`, with an empty `__init__.py`, a `__main__.py` that takes `--channel`, and a `crawl.py` that takes `--station`.

    python3 -m crawl --station 4

- Right: stale. Python runs `crawl/__main__.py`, which refuses it with exit code 2 (NOTES.md, rule 2).
- Got: current, exit code 0. And `python3 -m crawl --channel 4`, which really works, is stale: "crawl has no option --channel".
- Likewise, with an unrelated `server.py` among the scripts, `python3 -m http.server 8000` is stale. It runs none of the scripts.

**2. A setting behind a common prompt is missed, and the old value is used.**

    [me@box ~]$ CH=4
    [me@box ~]$ conda activate tv
    (tv) [me@box ~]$ CH=9
    (tv) [me@box ~]$ python3 ticker.py --channel $CH

- Right: stale. The ticket says that a setting may have a prompt, and that a later one replaces an earlier one.
- Got: current, exit code 0. With 4 and 9 swapped, the good command is stale: `--channel can't be "9"`. The prompt `me@mac ~ %` gives the false all-clear too.
- Less harmful: a setting behind `(venv) $` leaves its example unverified. And a suggestion keeps such a prompt, so it can't be pasted: `me@mac ~ % python3 ticker.py --chanel 4` gets `try: me@mac ~ % python3 ticker.py --channel 4`.

**3. A suggestion turns the subcommand into an option's value.** captions.py has `--channels` with `nargs="+"`, `--log` with `nargs="?"`, and then `add_subparsers(dest="action").add_parser("restart")`.

    captions.py restart --channels 2 4
    captions.py restart --log

- Right: a correction that still restarts, or none. A producer would paste these and get no error from the parser, and no restart.
- Got: `try: captions.py --channels 2 restart 4` and `try: captions.py --log restart`. Real runs give `channels=['2', 'restart', '4']` and `log='restart'`, each with `action=None`.

**4. A value survives a command that opens another shell.**

    CH=4
    ssh -t playout "cd /opt/tv && exec bash -l"
    ticker.py --channel $CH

- Right: unverified. README.md says that a value isn't known after "a command that opens another shell".
- Got: current, exit code 0. The same goes for `ssh -t playout "sudo -i"`, `sshpass -f pw ssh playout`, `tmux new -s tv -c /opt/tv`, `bash --rcfile tv.rc`, `tcsh`, `pipenv shell` and `docker run -it tv/playout`. In a real run after `bash --rcfile`, `$CH` was empty and ticker.py refused the command.

**5. A stale `-m` command in a fence goes unnoticed.**

    PY=/opt/tv/venv/bin/python
    ticker.py --channel 4
    $PY -m ticker --channel 9

- Right: stale or unverified, since SPEC.md says that every example is checked. `$PY ticker.py --channel 9` is unverified.
- Got: "1 example: 1 current", exit code 0. The same goes for `uv run -m ticker --channel 9` and `python.exe -m ticker --channel 9`.

**6. Explaining one script's option hides another's, if they share a file name.** east/go.py and west/go.py each require `--keyer`, with no help text. This runbook has no fence:

    # East
    Run `east/go.py --keyer 1`. The --keyer option picks the layer.
    # West
    Run `west/go.py --keyer 1`.

- Right: west/go.py's `--keyer` is listed. NOTES.md says that prose only explains options of the scripts named under the same heading.
- Got: nothing listed, exit code 0.

**7. A value that's written out becomes a redirection.**

    CH=9
    ticker.py --channel $CH>log

- Right: no suggestion, as for `--channel $CH` alone, or one that still writes to the log.
- Got: `try: ticker.py --channel <channel> 9>log`, which redirects descriptor 9.

### For the owner to decide
I saw each of these. They look deliberate or arguable, but could hurt a user.

These get the all-clear:
- `python -m oldtv.go --c 1`, where the only file is tv/go.py, so a renamed package isn't noticed. Nor is `python -m go --c 1`, though go.py's relative import can't work that way.
- `me@desk:~$ CH=4`, and then `me@playout:~$ ticker.py --channel $CH`. The prompts show two machines, but a block is trusted to be one shell.
- `CH=4` and a use of `$CH` in a later section, if a plain-text heading above them is underlined with `~~~~~~`, or if the setting is in a quoted fence that ends with its quote. The rest of the file is taken for one block, so the value carries.
- `ticker.py` alone on an indented line, beside a current example. It lacks `--channel`, but is taken for a file's name.
- The gaps that README.md names: an indented `--feed  wether` or `--text - --feed wether` under a command with no backslash, "Then ticker.py sports will do it.", and a removed `./old` or `python -m old`.

These mislead in other ways:
- A suggestion can do something riskier than the example did. `purge-check` becomes `purge`, `stop-test` becomes `stop`, `stat` becomes `start`, `restart` becomes `restart-all`, and `--feed news-off` becomes `--feed news`.
- `python scripts\ticker.py --channel 4` is stale: "scriptsticker.py isn't among the scripts". Are any runbooks for Windows?
- A script that shows a menu and exits when `len(sys.argv) == 1` has its bare example called stale, for lack of a required option.
