# Notes

## Rules that must always hold
1. Checking a runbook never runs an example, a script or a shared file.
2. An example that's called current is one that its script's parser accepts. One whose options come from shared files is also called stale only if its script really refuses it.
3. An abbreviated option is accepted only when it matches exactly one real option.
4. Every suggested correction passes the same check as the examples. None swaps a word for an opposite that README.md lists, or turns the subcommand into an option's value.
5. A script whose options are built dynamically is marked unverified, and so are its examples. They're never called current or stale.
6. A required option that nobody has explained is listed.
7. A command with an indented line of options under it, even past comment lines, is never called current from its first line alone, unless that line is laid out as an explanation.
8. A command in a fence, in backticks or after a prompt is never passed over as a sentence. Spaces or tabs at the end of a line never change whether it has a prompt.
9. Each command of a pipeline in a table gets the verdict that it would get in a fence.
10. A command that's continued at the shell's second prompt gets the verdict and suggestions that it would get on one line, apart from the two exceptions under Examples, for split words and a bare `#`.
11. What one script does to a shared parser or list never changes the verdicts of a script that doesn't import it, in whatever order they're given.
12. A variable's value never reaches another block, or an example with no variable. Nor is it used after a command line that ends in another setting of it, whatever prompt comes before that, unless the setting reads as a comment.
13. `python -m` is never judged by a file that a package around it or beside it wins over, or whose path shows other folders than its dotted name.

## Other rules
### Scripts
- A script is dynamic if a loop, an unknown condition, a computed value or code that can't be followed may shape its options. Constants, `parents=` and helper functions are followed, up to 100,000 calls.
- These are unverified too: a parser that's built in a class or in a file that isn't followed, a custom action, `parse_known_args`, `prefix_chars`, `fromfile_prefix_chars`, `exec`, a lookup in `sys.modules` or a frame's variables before `parse_args`, a script's own use of `sys.argv`, a script that surely exits before `parse_args`, and a file that Python can't compile or the user may not read.
- So is a script that may parse its command line a second time, which includes one that builds or changes a parser after `parse_args`. Its use of `sys.argv` only counts before `parse_args`.
- So is a script that imports a given file that isn't followed, if loading that file or the part of it that's used may parse or change the command line, or can't be followed. Such a module is matched by its name, in any folder.
- So is a script whose `default=` or `const=` makes argparse refuse a command that looks right, such as `type=int, default='auto'`, or with a definition that argparse trips over, such as a `metavar=` that doesn't fit `nargs=`.
- A default for a custom `type=` is taken to be valid.
- A file with no argparse parser, or one with no extension that may not be read, is reported only where an example runs it. But one that's unverified for what it does, or for what a followed file does for it, is always listed.
- In a folder, the scripts are the .py files, and those with no extension and a Python `#!` line. Hidden names, `__pycache__`, `venv` and `site-packages` are skipped.
- An example finds its script by file name. Folders only break ties, and a remaining tie is unverified. An example of a .py file that wasn't given is stale. `python -m` finds a module, or a package's `__main__.py`.
- As in Python, a folder with no `__init__.py` loses to a file of its name beside it. If a package wins but has no `__main__.py`, the example is unverified.
- `crawl could be a file or a package` gives way to the other reasons about which file is run, such as two scripts of one name. It comes before any reason about what's in a file. A package that's given as `.` fits by its real folder's name.
- The reason that a script needs `python -m`, for its own relative import, comes before any other about the script. The script isn't listed as unverified for it. An import under a condition, a `try` or a `with`, or in a class, isn't sure to run. After `parse_args`, a call is only looked into as far as its function's first such block, and no deeper.

### Shared files
- What's followed in a script is followed in the given files that it imports, at any depth. Each is loaded once for each script, keeps its own names and skips its `__main__` block.
- In an import, a package wins over a plain file beside it. A relative import starts from the importing file.
- A dynamic parser that a shared file builds as it loads only counts for the scripts that use it, unless it's created under a condition, may be run, or may change a parser that's used.
- A file isn't followed if, before parsing, its module goes to code that can't be followed, or a given file that isn't followed may use it. That includes plugins that are imported by a computed name.
- Nor is one that lacks a name that's surely imported from it, is used too early in a circle, has a relative import that Python would refuse, or is a package that uses `__path__`. Nor is one that's imported under two names, if any shared parser or name is changed from outside.
- `import *` is followed if `__all__` is absent or known, but a name that it may replace becomes unknown. `importlib.import_module` isn't followed.
- A given file never stands in for argparse, or for a module that's built into Python, such as `site` or `time`. A folder with no `__init__.py` is a package only if nothing else matches.
- A script lies in a package if a given `__init__.py` is in its folder or one above, or if it has a relative import. The folder of a symbolic link to a script is that of its target.
- A file that's given both as a script and through `--lib` is one script. A `--lib` that isn't a folder gives exit code 2.
- A reason names the followed file that its line is in. A shared required option is listed under each script that has it.

### Examples
- Each command of a pipeline is its own example, and so is one quoted after `ssh` or `sh -c`. The report and its suggestions show just that command.
- A line that begins with a script's name and has no sentence punctuation is a command, unless README.md's rule of five plain words makes it a sentence. Letters may be of any alphabet, and an apostrophe may be curly. That rule doesn't apply on a fence's own line, or while a backtick from earlier in the paragraph is open. If such a sentence has signs of a command and options come under it, a backslash seems to be missing.
- A table's row may be indented or quoted. Between double backticks, a single one is part of the command. What's between triple backticks on one line is code in a table, and prose elsewhere.
- A script's name in a sentence isn't an example, and doesn't hold back the all-clear by itself. It makes an unverified example if it begins with `./`, follows a launcher such as `python` or `sudo`, or is followed by a word that doesn't read as English. A common word or one like "hangs" does, unless it's a real subcommand or choice, a cue such as "run" or "with" comes before the name, or the two words are quoted or stand alone after a label. A name in backticks only counts if an option follows. A name with no extension or folder needs `python`, `sudo` or "run" before it, or an option right after it. A comment after a command counts as prose.
- A command may be wrapped across lines inside backticks, or after a backslash. It's unverified if a backtick on its line is unpaired.
- After a backslash, any `>` signs at the command's margin are dropped if an option follows, with or without a prompt. Under a prompt, a `>` that's alone on its line is the second prompt too.
- As in a shell, a backslash with no space before it joins two halves of a word across the second prompt. But an option after the prompt, or a script's name before the backslash, stays a word of its own.
- A bare `#` may be a comment. So if its line doesn't begin like a command, an example on the `>` line under it is judged by itself.
- A backslash also seems to be missing if options begin the next line at the command's own margin, unless that's the margin of a `$` prompt. Wherever one seems to be missing, the two lines are one example, and explain nothing. A backslash in a comment doesn't count as one.
- Comment lines between those two are shown as part of the example. Outside a fence, a `#` line is such a comment if it's indented under the command, or by four spaces or a tab. Otherwise it's a heading.
- A prompt like `me@mac ~ %` has an `@` in its first word, and ends in `%` or `$` by its third, or in `#` if it names root. So one whose folder has a space isn't known.
- A line is indented if it has any indentation other than the command's. A margin doesn't begin after a bullet or a step's number. A command in backticks only runs on into an indented line, and only if it ends its own line.
- In code, any .py name behind an unknown program, inside `$(…)` or among another script's operands is unverified, unless the program only handles files, as `less` and `chmod` do. So is a script's name with no extension, if it has a folder or a word follows it.
- An example is unverified if it has a `$VARIABLE` whose value isn't known, a glob, `[brackets]`, `(parentheses)`, an open quote, or a value for a custom `type=`. So is one whose quoted word `ssh` or `watch` would hand to a second shell without its quotes. So is one behind `xargs`, or with an unknown option between `python` and the script. A variable doesn't excuse an unknown or ambiguous option.
- A `<placeholder>` with other text around it, or with a choice such as `<news|sport>` that isn't real, is unverified unless its argument takes any text. So is one in an option's name, or one that looks like HTML.
- A number in another alphabet's digits, such as `٣`, is unverified if it would be accepted in 0 to 9, and otherwise stale.
- Two names of one option count as two matches for an abbreviation, as in Python 3.11.
- `--help` and `--version` excuse missing arguments, but not wrong ones.
- Only an example's first problem is named. A suggestion mends all of them.

### Variables
- A word with any unknown part is left whole, as it's written.
- A variable in a script's name, or before it, isn't filled in.
- Any fence mark ends the values, even one inside a longer fence.
- `CH=9 ticker.py` changes `$CH` neither in that command nor later, and nor does `export CH`.
- The shell's own variables, such as `RANDOM` and `PWD`, are never known. Nor is a name after `readonly`, or after `declare` with an option.

### Suggestions
- There are at most three, from at most 100 guesses. An unverified guess isn't offered, nor is one with a control character other than a tab.
- None drops a word or makes up a missing value, which becomes a `<placeholder>`.
- A corrected name or value is written out whole, so `studo-$ROOM` becomes `studio-b`. A variable that holds several words is written out if the mistake lies among them.
- A misspelled name isn't changed to one with other digits.
- Opposites also count inside a word or with another ending, as in `autostop` and `excluded`. Spelling out an abbreviation swaps nothing, so `--with` may get both `--with-logo` and `--without-logo`.
- After a misspelled option, a subcommand's name is taken for the subcommand unless another follows. So `--hots restart` gets nothing, and `--hots status restart` is corrected.
- An option isn't moved if it has more values than it needs.

### Explanations
- Using an option in an example doesn't explain it.
- A section is what lies under one heading. One that names no script goes on from the one before.
- A heading begins with `#`, or is underlined with `===` or `---`. Text in backticks explains an option only if it begins with one, so `grep -c error` doesn't explain `-c`.
- Nor does an option count in an HTML comment, on a line that looks like a command, or in the words straight after a path, a well-known program, or a name that follows "run".
- The options in a required exclusive group count as required. Positionals aren't listed, nor are the options of unverified scripts.
