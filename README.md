# Runbook Command Checker

Checks the commands in a runbook against the options that its Python scripts really accept, without running any of them. It lists stale examples, likely corrections, what it couldn't verify, and the required options that nobody has explained.

## Running it
Building needs Python 3.11 or later and a C compiler. Keep the folder main.foreign beside the program.

    stet build
    tmp/main sample/runbook.md sample/scripts

The runbook is Markdown or plain text, in UTF-8. After it come any number of scripts that use argparse, or folders of them. The sample's report begins:

    Stale examples
      sample/runbook.md:8: sudo ./captions.py restart --cha 7 --force
        --cha could mean --channel or --charset
        try: sudo ./captions.py restart --channel 7 --force

| Exit code | Meaning |
|-|-|
| 0 | Every example is current. |
| 1 | An example is stale, or a required option is unexplained. |
| 2 | The command line is wrong, or reading or writing failed. |
| 3 | Nothing is known to be wrong, but something is unverified, or there were no examples. |

Put each example in a fenced block, in backticks or on a line of its own. Write `<channel>` for a value that the reader fills in.

*Current* means that the script's parser accepts the command. It doesn't cover checks that the script makes afterward, or whether the files and folders named exist.

## How it works
src/syntax.py parses each script with Python's ast module, in a sandbox with no access to your files or the network. src/reader.stet follows the tree to `parse_args` to reconstruct the parser. src/runbook.stet finds the examples, and src/verdicts.stet judges them.

## What's proved
- A typed `--name` is matched just when it's a real option's full name, or abbreviations are allowed and it begins exactly one real name. Picking those names out of a command, and matching words with one dash, are only tested.
- The program starts no other program. That the Python part only parses is tested.
- Once a script is marked unverified, a command that's matched to it is never called current or stale. Noticing that a script is dynamic is only tested.
- The outcome is all-clear only if examples were found, all of them are current, and no required option was listed as unexplained.

Every suggestion is checked on every run, by the same function as the examples. It's proved that none is offered without passing.

## What's only tested
- That verdicts and suggestions agree with Python 3.11's argparse, on 40,000 generated commands for 500 generated scripts.
- Reconstructing parsers, finding examples, splitting shell lines, choosing likely corrections, finding unexplained options and printing the report.
