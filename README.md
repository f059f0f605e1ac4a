# Runbook Command Checker

A runbook is a file of emergency instructions, and its commands go stale when the scripts behind them change. This program checks each command in a runbook against the options that its Python script really accepts, without running anything. It lists the stale examples with likely corrections, whatever it couldn't verify, and the required options that nobody has explained.

## Running it
You need Stet, Python 3.11 or later and a C compiler. In this folder, build the program and check the sample runbook:

    stet build
    tmp/main sample/runbook.md sample/scripts --lib sample/lib

It prints this report, and exits with code 1:

    Stale examples
      sample/runbook.md:8: sudo ./captions.py restart --cha 7 --force
        --cha could mean --channel or --charset
        try: sudo ./captions.py restart --channel 7 --force
      sample/runbook.md:13: python3 ticker.py --feed wether --keyer <number>
        --feed can't be "wether": it takes one of news, weather, closings
        try: python3 ticker.py --feed weather --keyer <number>

    Unverified examples
      sample/runbook.md:16: router.py --backup
        the options of router.py are unverified

    Unverified scripts
      sample/scripts/router.py: line 5: its options depend on a loop, a condition or other code that may not run

    Required options that nobody has explained
      sample/scripts/ticker.py: --keyer

    5 examples: 2 current, 2 stale, 1 unverified.

The first argument is the runbook, which is Markdown or plain text in UTF-8. After it come any number of scripts that use argparse, or folders of them. Each `--lib` names a folder of shared code, which the scripts may import. If you move the program, keep the folder main.foreign beside it.

In your own runbook, put each example in a fenced block, in backticks or on a line of its own. Write `<channel>` for a value that the reader fills in.

An example is *current* if its script's parser accepts it, and *stale* if the parser refuses it or the script is gone. It's *unverified* if the checker can't tell, so a person has to look. An option is explained by its `help=` text, or by a mention in the runbook's prose. Read a suggestion before you run it, since it may not do what the example meant.

| Exit code | Meaning |
|-|-|
| 0 | Every example is current. |
| 1 | An example is stale, or a required option is unexplained. |
| 2 | The command line is wrong, or reading or writing failed. |
| 3 | Nothing is known to be wrong, but something is unverified, or there were no examples. |

## What's proved and what's only tested
These rules are proved for every input, once the scripts have been read and the runbook's commands have been found:

- A command is never called current if one of its abbreviations, before any `--`, could mean two real options.
- The examples of a script that's marked unverified are never called current or stale.
- No suggestion is offered unless it has passed the same check as the examples.
- Every required option of an understood script is listed, unless a help text or a mention was found for it.
- The all-clear is given just when there are examples, all of them are current, no script is unverified and no option is listed.

It's also proved that the program starts no other program.

The reading and the finding are only tested. That includes working out a script's options, noticing that they're built dynamically, finding the commands and splitting them into words, and working out which file each one runs. So it isn't proved that a script really accepts a current command, or really refuses a stale one. The tests compare tens of thousands of verdicts with real runs of argparse, and the wrong answers that are known come next. The last two sections give the exact limits of the proofs and the tests.

## Known wrong answers
These can give a false all-clear:

- **A value outlives some commands that open another shell,** such as `ssh -t playout "sudo -i"`, `bash --rcfile tv.rc`, `pipenv shell` or `docker run -it tv/playout`.
- **`-m` goes unnoticed behind an unfamiliar Python,** as in `$PY -m ticker`, `uv run -m ticker` or `python.exe -m ticker`.
- **A command in backticks goes unnoticed if its spaces are non-breaking,** as text from a web page can be.
- **A quoted line that ends in a script's path hides the commands before it,** as in `watch './ticker.py --channel 9; ./captions.py'`.
- **A second prompt in a list item is read as a redirection,** as `> reboot` is when it's lined up under the `$` of `1. $ captions.py \`. A fence inside the list item avoids that.
- **A removed script is judged by another of its name,** as west/go.py is by east/go.py.
- **An old copy can win over the exact path.** If s/west/go.py is a link to another script, its examples are judged by s/old/west/go.py. And if scripts is given as `.`, those of scripts/go.py are judged by scripts/backup/scripts/go.py.
- **A package that's a link beside the script loses to one in a `--lib`,** so the wrong options are used.
- **A value that a `try` sets and then restores is taken for a constant,** though an exception would leave it changed.
- **Some commands that crash argparse are called current,** such as one that uses an option with `action="append", default="news"`, or `--help` where a help text has a lone `%`.
- **Explaining one script's option explains another's if they share a file name,** as east/go.py and west/go.py do.
- **An option passes as explained by some commands that only use it,** such as `$GO --keyer 1` or `~/bin/other --keyer 1` outside a fence.
- **A table that lists the scripts is judged as commands.** The row `| ticker.py | Runs the crawl |` is stale if the script requires something. Otherwise it's current, so a runbook with no examples can pass.

These mislead in other ways:

- **Output or comments in a fence can be called stale** if they begin with a script's name, as `ticker.py started on channel 4` does.
- **A here-document's marker is taken for an argument** after `<<-` and a space, so `ticker.py --channel 4 <<- EOF` is called stale.
- **A suggestion can turn a value into a redirection.** After `CH=9`, `--channel $CH>log` gets `--channel <channel> 9>log`.
- **A large package among the scripts takes minutes,** as one of 1,450 files did. Give it as a `--lib`, which takes a second.

## Finding the examples
A command inside a sentence is unverified at best, and may go unnoticed.

A command may have a prompt, such as `$`, `me@box:~$`, `[me@box ~]$` or `me@mac ~ %`. Any prompt with a name in parentheses before it, as in `(tv) %`, is treated just as `$` is too. The report and its suggestions leave these out.

The text alone can't always say what's a command, so there are simple rules, each with a limit:

- **An indented line that begins with an option,** straight under a command, makes it unverified, since a backslash seems to be missing. Any number of comment lines may come between, with or without a backslash, but not a heading or a `#` line that's itself an example. To explain an option there, write two spaces between words, a dash alone between two words, or a colon right after the first option, before any quote or comment. So the rest of a command that's laid out that way, such as `--input - --scroll on`, is passed over. So is a line at the margin of a `$` prompt, which is taken for output.
- **One `>` and a space at a command's own margin** are the shell's second prompt, if the command has a prompt and ends in a backslash. All that follows belongs to the command. So under a prompt, `> status.log` at the margin is read as an argument. To redirect there, indent it, or write `> > status.log`, `>> status.log` or `>status.log`.
- **A line that begins with a script's bare file name** is a sentence if it has no option and the next five words are plain: only letters and digits, with perhaps an apostrophe or hyphen inside. A bullet or step number may come first, but not a prompt, and it can't be in a fence. So a real command of that shape is unverified at best, and may go unnoticed. And a short line such as "ticker.py has lost its feed", with no full stop, is still judged as a command.
- **On a line that begins with `|`,** outside a fence, `\|` in backticks is read and shown as `|`, since that's how Markdown writes a pipe in a table. Anywhere else it's read as written. So a pipeline is called stale if its row leaves out the first `|`, or if it has no backticks, and an unpaired backtick still leaves the row unverified. A `\|` that's meant for the shell takes a second backslash in a table.

## Judging an example
*Current* means that the script's parser accepts the command under Python 3.11. It doesn't cover the corner cases in which other versions differ, the script's own checks or crashes, what an imported module that you didn't give does with the command line, a default that's only known at run time, or whether the files and folders named exist.

A removed script is only noticed by its .py name. `./old` and `python -m old` are ignored if no such script was given, since they may be other programs.

Windows paths aren't checked. A script's path with a backslash just before its file name, such as `C:\tools\ticker.py`, leaves its example unverified.

For `python -m`, a package wins over a file of its name inside it or beside it. If the file is anywhere else, as a leftover old/crawl.py is, and it fits the name as well as the package's `__main__.py` does, the example is unverified. Folders break that tie, as in `python -m old.crawl`. A dotted name such as `http.server` is unverified if it ends in a script's name, but every such script's path shows other folders. That goes by the paths as you gave them, so a plain `server.py` or `./server.py` fits any dotted name. And `python -m tv.go` is judged by tv/go.py even if tv has no `__init__.py` and a tv.py beside it, though Python can't import it then.

## Suggestions
No suggested subcommand, option, value or script swaps a word for its opposite, whatever else differs. Words are parted by `-`, `_` and `.`, and capitals make no difference. The opposites are:

- start/stop, show/hide, enable/disable, on/off, upload/download, open/close, add/remove, pause/resume and min/max.
- in/out, in/ex, in/de, en/de and en/dis, as in `include` and `exclude`.
- a word with and without no, no-, non-, un, dis, de, in or out, as in `mute` and `unmute`.

Words only move if the subcommand stays the subcommand, and each option keeps its own values. So `restart --host east` may become `--host east restart`, but `restart --log` gets nothing if `--log` can take a value. Nor is an option respelled or added where it would swallow the subcommand.

A suggestion can still be riskier than the example, as `purge` is for `purge-check`, or change the target, as `studio-b` does for `studio-a`. And it can be an opposite that isn't listed, or the opposite of a word that's misspelled.

## Variables
In a fenced block, a line that's just `NAME=value` or `export NAME=value` sets a variable. It may have a prompt, quotes and a comment. Further down that block, `$NAME` and `${NAME}` in a script's arguments stand for the latest value:

    ```
    CH=4
    FEED=wether
    ticker.py --channel $CH --feed $FEED
    ```

The report shows the command as it's written. A suggestion keeps the variables, but writes out a value that it corrects:

    book.md:4: ticker.py --channel $CH --feed $FEED
      --feed can't be "wether": it takes one of news, weather
      try: ticker.py --channel $CH --feed weather

As in bash, a bare variable is split at its spaces and vanishes if it's empty, one in double quotes stays one word, and one in single quotes isn't filled in.

**A value is known** if it's plain text, and the block leaves no doubt that it still holds. Otherwise the variable leaves its example unverified. So a value isn't known:

- above its setting, in another block or outside a fence, or in another form such as `${CH:-4}`.
- if it's made from a `$VARIABLE`, a `$(command)`, a `<placeholder>` or `~`, or has a glob and is used bare.
- after anything else that may change it, until it's set again. That includes `read CH`, `unset CH`, and a setting that shares its line, as in `cd tv && CH=9`.
- after any other line that ends in a setting of it, outside a comment, until it's set again. Not every prompt can be known, so that covers `➜ tv CH=9`, and `echo CH=9` too.
- after `source`, `eval`, `exit`, the definition or a call of one of the block's functions, or a command that opens another shell, such as `ssh playout` or `sudo -i`, until it's set again.
- after the end of the branch, loop, `( )` or `{ }` that set it, or earlier in a loop that changes it.
- in a here-document, or in a quote that spans lines. In the line that's quoted after `ssh` or `sh -c`, it's only known if the first shell fills in the whole line, and the second would read the value the same way.
- on a line with a prompt, if its setting may be output, since that has no prompt and comes under a command that has one.
- anywhere after a change to `IFS`.

A line that begins with `#` may be a comment or root's prompt, so it only sets a value for other such lines. It's trusted that a block is typed into one shell from top to bottom, and that nothing from outside it, such as an alias, a function or a changed `IFS`, affects its variables. Behind a prompt that isn't known, a change that isn't a setting at the end of its line may go unnoticed, as `➜ tv read CH` does.

## Shared files
Constants, helpers, parsers and the parsing itself are followed into the given files that a script imports. An import is looked for in the script's folder, and then in each `--lib` in order:

    tmp/main runbook.md east west --lib new --lib old

A file that's only given through `--lib` isn't a script. Files that weren't given are never read, so name a script's whole folder if you can. If you name the script alone, the checker can't see that a file beside it wins over one in a `--lib`.

A script whose own relative import surely runs only works under `python -m`, so an example that runs it by file name is unverified.

If `sys.path` may have been changed by then, or the script lies in a package, the match is followed only if no other given file answers to the same name. **That match is trusted.** The checker doesn't work out what `sys.path` holds. So the verdicts can be wrong if Python really finds a module that you didn't give, such as another copy on the playout machine, an installed package or one of Python's own. It's also trusted that Python searches the `--lib` folders in your order, and that a module which you didn't give changes neither `sys.path` nor a shared file.

## How it works
- **Reading the scripts.** src/syntax.py parses each script with Python's ast module, in a sandbox with no access to your files or the network. src/reader.stet follows the tree to `parse_args` to reconstruct the parser, and reads on in case there's a second. It goes into the file that src/sources.stet finds for each import, afresh for every script. src/studies.stet looks into the given files that aren't followed, in case they parse too or change one that is.
- **Reading the runbook.** src/runbook.stet finds the examples, and its parts read the lines, join them and find the sections. src/prompts.stet knows the prompts, and src/assignments.stet works out the values that each block sets.
- **Judging.** src/invocations.stet works out what a command runs, and src/catalog.stet finds that script. src/verdicts.stet judges the command, and src/corrections.stet suggests corrections.

A module's own tests lie beside it, and those that go through the whole checker are in src/topics/, with a file for each topic. To check a change, run `stet prove --thorough` and then `stet test --thorough --scripts`.

## The proofs in detail
The proofs rest on four jobs that are only tested:

- reconstructing a script's parser, which includes following imports and noticing that it's dynamic.
- finding the commands in a runbook. One that's missed doesn't hold back the all-clear.
- splitting a command into words, and filling in its variables.
- working out which file a command runs, as for `python -m` or when several scripts share a name.

Given those, these rules are proved:

- **Abbreviations.** A command that's called current has no ambiguous option before `--`, for the script or for its subcommand. Each option there is a real name, or abbreviates exactly one, unless the parser has a `REMAINDER` argument. A negative number or a word with a space may pass as a value. Which word is the subcommand, and that a good command is called current, are only tested.
- **Dynamic scripts.** A script that's marked unverified is listed in the report, and its examples are never called current or stale.
- **File names.** A command is only judged by a script with the file name that was worked out for it. If such a script was given, it's found. If it was worked out that the file is in doubt, as for a Windows path, the command is unverified.
- **Required options.** The list has every required option of a script that was understood, in any subcommand, that has no help text and no mention in a section about that script. It has nothing else. Scripts that share a file name share their sections, and a section that comes before any script is named counts for all. Finding the sections, and what they mention, is only tested.
- **Verdicts.** Each command on a line of code that's recognized as running a script becomes an example. If a backslash seems to be missing, the whole line does. Every example is judged, or is unverified. Commands in prose, or quoted after `ssh` or `-c`, are only covered once they've been found.
- **Variables.** Filling in values never changes a script's name, or the words of a command that has no `$`. All else about variables is only tested, including that no value carries to another block.
- **The outcome.** It's all-clear just when examples were found, all of them are current, no script is unverified, and no required option is listed. It calls for mending just when an example is stale or an option is listed. Printing the report and returning the exit code are only tested.
- **Nothing is run.** The program starts no other program. That the Python part runs none of a script or a shared file is tested, and its sandbox is enforced at run time.

Every suggestion is checked on every run, by the same function as the examples, and it's proved that none is offered without passing. That any is offered at all is only tested, and so are the rules about opposites, subcommands and values. Passing doesn't mean that it does what the example meant.

## The tests in detail
These scripts in test/ compare the built program with Python 3.11's argparse, and skip themselves on other versions. The random ones take a seed as their argument.

| Script | What it checks |
|-|-|
| against_argparse.py | Verdicts and suggestions for 40,000 commands, on 500 scripts with helpers, constants, `parents=`, aliases and options with two names |
| against_bash.py | That no verdict or first suggestion is wrong for 2,000 blocks with variables, as bash runs them, and that nothing is unverified in the half with only plain settings |
| against_runpy.py | That `python -m` is judged by the file that it really runs, for every mix of a package and files of its name beside it, inside it or in another folder |
| suggestion_meanings.py | That suggestions keep their subcommands and each option's values, for about 5,000 commands with misspelled, misplaced or missing options |
| odd_definitions.py | That no verdict is wrong for 3,000 awkward mixes of `default=`, `const=`, `nargs=`, `metavar=` and groups |
| dynamic_scripts.py | That 3,000 scripts with a hidden dynamic change, or a second `parse_args`, are all unverified |
| imported_parsers.py | That 486 scripts are unverified just when a module that they import refuses or changes their command line |
| split_scripts.py | That 6,000 commands get the right verdicts, and the same suggestions, when their 300 scripts are split into several files |
| shared_changes.py | That no verdict is wrong for 900 scripts that change shared parsers, lists, names or `sys.path`, at times under a condition or through a plugin |
| required_options.py | The list of unexplained options, for 600 scripts and a runbook of explanations and decoys |

src/report.tests plants stale commands in every combination of its shell lines and Markdown layouts, and expects a verdict for each. The three rules for indented lines, sentences and tables are only tested too, on drawn words and pipelines, with each table's report compared to a fence's. So are the rules for comments and prompts, with each common prompt's verdicts compared to those of `$`, and to those with spaces at the ends of lines. So is the second prompt, with commands that are cut at drawn points and compared to the same on one line. A sentence can still hide a command that has none of the signs that NOTES.md lists, as "Then ticker.py sports will do it" does. And in a sentence, an option of a program that the checker has never heard of can pass for an explanation.
