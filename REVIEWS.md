# Reviews
Bugs 1, 2, 3, 8 and 12 have since been fixed, and Windows paths are now unverified. The other bugs are open.

## 2027-01-08, at 2042478
I read the code, and ran the built program on about 100 small runbooks: variables under prompts, branches, loops and other shells, `python -m`, relative imports, scripts that share a name, and odd layouts. I compared 74 commands on 37 awkward scripts with real runs of Python 3.11. 90,000 random blocks caused no panic. Large input, such as 20,000 stale examples or a line of 3 MB, took under a second.

### Bugs, worst first
Each runbook below is one fenced block, unless it says otherwise. ticker.py requires `--channel`, which takes 2, 4 or 7.

**1. `python -m` is judged by the wrong file.** The folder has the package `crawl`, with an empty `__init__.py`, a `__main__.py` that takes `--channel`, and a `crawl.py` that takes `--station`.

    python3 -m crawl --station 4

- Right: stale. Python runs `crawl/__main__.py`, which refuses it with exit code 2 (NOTES.md, rule 2).
- Got: current, exit code 0. And `python3 -m crawl --channel 4`, which really works, is stale: "crawl has no option --channel".
- Likewise, with an unrelated `server.py` among the scripts, `python3 -m http.server 8000` is stale. It runs none of the scripts.

**2. A setting behind a common prompt is missed, and the old value is used.**

    [me@box ~]$ CH=4
    [me@box ~]$ conda activate tv
    (tv) [me@box ~]$ CH=9
    (tv) [me@box ~]$ python3 ticker.py --channel $CH

- Right: stale. The ticket says that a setting may have a prompt, and that a later one replaces an earlier one.
- Got: current, exit code 0. With 4 and 9 swapped, the good command is stale: `--channel can't be "9"`. The prompt `me@mac ~ %` gives the false all-clear too.
- Less harmful: a setting behind `(venv) $` leaves its example unverified. And a suggestion keeps such a prompt, so it can't be pasted: `me@mac ~ % python3 ticker.py --chanel 4` gets `try: me@mac ~ % python3 ticker.py --channel 4`.

**3. A suggestion turns the subcommand into an option's value.** captions.py has `--channels` with `nargs="+"`, `--log` with `nargs="?"`, and then `add_subparsers(dest="action").add_parser("restart")`.

    captions.py restart --channels 2 4
    captions.py restart --log

- Right: a correction that still restarts, or none. A producer would paste these and get no error from the parser, and no restart.
- Got: `try: captions.py --channels 2 restart 4` and `try: captions.py --log restart`. Real runs give `channels=['2', 'restart', '4']` and `log='restart'`, each with `action=None`.

**4. A value survives a command that opens another shell.**

    CH=4
    ssh -t playout "cd /opt/tv && exec bash -l"
    ticker.py --channel $CH

- Right: unverified. README.md says that a value isn't known after "a command that opens another shell".
- Got: current, exit code 0. The same goes for `ssh -t playout "sudo -i"`, `sshpass -f pw ssh playout`, `tmux new -s tv -c /opt/tv`, `bash --rcfile tv.rc`, `tcsh`, `pipenv shell` and `docker run -it tv/playout`. In a real run after `bash --rcfile`, `$CH` was empty and ticker.py refused the command.

**5. A stale `-m` command in a fence goes unnoticed.**

    PY=/opt/tv/venv/bin/python
    ticker.py --channel 4
    $PY -m ticker --channel 9

- Right: stale or unverified, since SPEC.md says that every example is checked. `$PY ticker.py --channel 9` is unverified.
- Got: "1 example: 1 current", exit code 0. The same goes for `uv run -m ticker --channel 9` and `python.exe -m ticker --channel 9`.

**6. Explaining one script's option hides another's, if they share a file name.** east/go.py and west/go.py each require `--keyer`, with no help text. This runbook has no fence:

    # East
    Run `east/go.py --keyer 1`. The --keyer option picks the layer.
    # West
    Run `west/go.py --keyer 1`.

- Right: west/go.py's `--keyer` is listed. NOTES.md says that prose only explains options of the scripts named under the same heading.
- Got: nothing listed, exit code 0.

**7. A value that's written out becomes a redirection.**

    CH=9
    ticker.py --channel $CH>log

- Right: no suggestion, as for `--channel $CH` alone, or one that still writes to the log.
- Got: `try: ticker.py --channel <channel> 9>log`, which redirects descriptor 9.

### For the owner to decide
I saw each of these. They look deliberate or arguable, but could hurt a user.

These get the all-clear:
- `python -m oldtv.go --c 1`, where the only file is tv/go.py, so a renamed package isn't noticed. Nor is `python -m go --c 1`, though go.py's relative import can't work that way.
- `me@desk:~$ CH=4`, and then `me@playout:~$ ticker.py --channel $CH`. The prompts show two machines, but a block is trusted to be one shell.
- `CH=4` and a use of `$CH` in a later section, if a plain-text heading above them is underlined with `~~~~~~`, or if the setting is in a quoted fence that ends with its quote. The rest of the file is taken for one block, so the value carries.
- `ticker.py` alone on an indented line, beside a current example. It lacks `--channel`, but is taken for a file's name.
- The gaps that README.md names: an indented `--feed  wether` or `--text - --feed wether` under a command with no backslash, "Then ticker.py sports will do it.", and a removed `./old` or `python -m old`.

These mislead in other ways:
- A suggestion can do something riskier than the example did. `purge-check` becomes `purge`, `stop-test` becomes `stop`, `stat` becomes `start`, `restart` becomes `restart-all`, and `--feed news-off` becomes `--feed news`.
- `python scripts\ticker.py --channel 4` is stale: "scriptsticker.py isn't among the scripts". Are any runbooks for Windows?
- A script that shows a menu and exits when `len(sys.argv) == 1` has its bare example called stale, for lack of a required option.

## 2027-01-08, second review, at 32337e8
I read the code, and looked where the first review didn't, in about 300 runs of the built program: symbolic links, one project inside another, text that resembles a command, explanations, and names with opposite meanings. I compared about 50 awkward scripts with real runs of Python 3.11. As large folders of scripts, I gave it Python's own library and 11 installed packages. Nothing panicked.

### Bugs, worst first
The numbers go on from the first review's, and ticker.py is the same. Each runbook is one fenced block, and the scripts are in the folder s, unless it says otherwise.

**8. A suggestion does the opposite of its example.** captions.py has the subcommands `start-captions` and `stop`.

    captions.py stop-captions

- Right: `stop`, or no suggestion. NOTES.md says that a name isn't changed to a plain opposite.
- Got: `try: captions.py start-captions`, and nothing else.
- Likewise `--stop-recording` becomes `--start-recording`, `--hide-lower-third` becomes `--show-lower-third`, `--disable-emergency-alerts` becomes `--enable-emergency-alert`, and `download_captions.py` becomes `upload_captions.py`.

**9. A stale command in backticks goes unnoticed if its spaces are non-breaking,** as text from a web page can be. The runbook has one current example, and this line outside a fence, with U+00A0 for both spaces in the backticks:

    Run `ticker.py --channel 9`.

- Right: stale or unverified (NOTES.md, rule 8). In a fence or on its own line, it's unverified.
- Got: "1 example: 1 current", exit code 0.

**10. A package that's a link beside the script loses to a `--lib`.** s/go.py has `from common import CH`, and takes its choices for `--channel` from that. s/common is a link to the folder s/common_v2, whose `__init__.py` has `CH=[2,4]`. old/common/\_\_init\_\_.py has `CH=[2,9]`. Run `tmp/main book.md s --lib old`.

    go.py --channel 9

- Right: stale or unverified (rule 10). The script's folder comes first, and every file was given. A real run with `PYTHONPATH=old` refuses it.
- Got: current, exit code 0, with no warning. And `--channel 4`, which really works, is stale. With a plain folder in place of the link, `--channel 9` is stale.

**11. A command is judged by another script, though its exact path was given.** s/west/go.py is a link to ../east/go.py, which takes channel 2 or 4. An old copy, s/old/west/go.py, takes 2 or 9.

    s/west/go.py --channel 9

- Right: stale, as in a real run. Folders break ties, and this path matches in full.
- Got: current, exit code 0. And `s/west/go.py --channel 4` is stale: "it takes one of 2, 9".
- An old copy can win with no link, too. With scripts/go.py (2 or 4) and scripts/backup/scripts/go.py (2 or 9), `scripts/go.py --channel 9` is unverified if the folder is given as `scripts`. It's current, with exit code 0, if the same folder is given as `.` from inside.

**12. Comments inside a command hide its later options.**

    ticker.py --channel 4 \
      # pick the feed that the
      # producer asked for
      --dry-run

- Right: unverified (rule 7), as it is with just one comment line. bash runs ticker.py without `--dry-run`, and then says "--dry-run: command not found".
- Got: current, exit code 0, even if the last line is the stale `--feed wether`. With no backslash, one comment line is enough.

**13. A table that lists the scripts is judged as commands.** This is the whole runbook, with no fence:

    | Script | Purpose |
    |-|-|
    | ticker.py | Runs the crawl |

- Right: no example. The cell only names a file, and isn't in backticks or on a line of its own.
- Got: stale, "--channel is required", exit code 1. If the script requires nothing, it's "1 example: 1 current", so a runbook with no examples gets the all-clear.
- The row `| go.py | --keyer | the layer |` is stale too, and go.py's required `--keyer` is listed as unexplained.

**14. A command that crashes argparse is current.** go.py has `add_argument("--feed", action="append", default="news")`, or `default=("news",)`.

    go.py --feed weather

- Right: unverified. NOTES.md says so of a `default=` that makes argparse refuse a good-looking command, and of a definition that it trips over. A real run raises AttributeError inside `parse_args`.
- Got: current, exit code 0. The same goes for `go.py --help` with `help="volume in % of max"`, which raises TypeError.

**15. Using an option in a command explains it.** go.py requires `--keyer`, with no help text. After a fenced `go.py --keyer 1` comes this indented block, with no fence:

    GO=go.py
    $GO --keyer 1

- Right: `--keyer` is listed, as it is without these lines. NOTES.md says that an option doesn't count on a line that looks like a command, or straight after a path.
- Got: nothing listed, exit code 0. The same goes for `~/bin/other --keyer 1`, though not for `/opt/other --keyer 1`.

**16. A quoted line that ends in a script's path hides the commands before it.** captions.py requires nothing, and has the subcommands `status` and `restart`.

    watch './ticker.py --channel 9; ./captions.py'

- Right: stale or unverified. It's unverified if `status` follows `./captions.py` in the quotes.
- Got: "1 example: 1 current", exit code 0. The same goes for `ssh host 'cd /opt/tv && ./ticker.py --channel 9 && ./captions.py' restart`.

**17. A value that a `try` sets and then restores is taken for a constant.** go.py has this, and then `add_argument("--file", required=offline)`:

    offline = False
    try:
        offline = True
        open("feed.conf")
        offline = False
    except OSError:
        pass

- Right: the example `go.py` is unverified (rule 5). With no feed.conf, a real run refuses it for lack of `--file`.
- Got: current, exit code 0.

**18. A large package among the scripts takes minutes.** I gave the folder of moto 5.2.1, which has 1,450 files, beside s, for a runbook of one example.

- Right: seconds. Python's ast module parses all those files in 2 seconds.
- Got: 142 seconds. A folder of 9,869 installed files hadn't finished after 400. As a `--lib`, either takes a second at most.

**19. A here-document's marker is taken for an argument.** The command is `ticker.py --channel 4 <<- EOF`, with its text and `EOF` under it.

- Right: current, as in a real run, and as for `<<-EOF`.
- Got: stale: `"EOF" isn't expected here`.

### For the owner to decide
I saw each of these. They look deliberate or arguable, but could hurt a user.

These get the all-clear:
- `west/go.py --channel 9` after west/go.py has been removed, if east/go.py accepts it. The folder west was given too.
- `./captions reboot` or `ticker --channel 9` beside a current example, where the given files are captions.py and ticker.py. A script that's installed without its extension isn't checked.
- `captions.py`, with the stale `reboot --force` indented under it and no backslash.
- A required option whose only mention is a pasted, indented `usage:` or `error:` line.

These mislead in other ways:
- Output, comments and listings in a fence are called stale: `ticker.py started on channel 4` under a `$` command, `# ticker.py needs the channel that is on air right now`, the names that `ls -1` prints, and `https://example.org/tv/ticker.py`.
- An explained option is listed if it's written as `‘--keyer’`, `_--keyer_` or `--keyer—the layer`, or if a wrapped line of its sentence reads "option --keyer selects which layer goes out". It's also listed if its own subsection names only an unrelated settings.py, or if `<!--` stands in backticks above it.
- A suggestion can change the target: `studio-a` becomes `studio-b`, `east-feed` becomes `west-feed`, and `news-am` becomes `news-pm`.
- If a subfolder is a link that leads out of the given folder, its scripts' examples are stale: "isn't among the scripts". A linked file's are unverified. The warning on stderr tells the user to edit package.stet.
- One link that points to itself, even with no .py name, stops the whole check with exit code 2.
