# Notes

## Open questions
- **What counts as explaining a required option?** Taken here as either a `help=` text in the script, or a mention in the runbook's prose. Using the option in an example doesn't explain it.
- **Which Python does the station run?** argparse's corner cases differ between versions. The checker follows 3.11.

## Rules that must always hold
1. Checking a runbook never runs an example or a script.
2. An example that's called current is one that its script's parser accepts.
3. An abbreviated option is accepted only when it matches exactly one real option.
4. Every suggested correction passes the same check as the examples.
5. A script whose options are built dynamically is marked unverified, and so are its examples. They're never called current or stale.
6. A required option that nobody has explained is listed.
