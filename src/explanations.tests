import ./newsroom

fn listed(text: Str, scripts: Catalog) -> List<Text> {
  unexplained(text, scripts).map(each => each.describe())
}

test "prose about a script explains its option, by any of its names" {
  text = each(
    "Every script takes **--channel**.\n# Captions\n./captions.py status",
    "# Captions\n./captions.py status\n| `-c N` | the channel on air |",
    "captions.py needs --channel for the one on air.",
    "# captions.py\n## Options\nSet --channel=4 for the main service.",
  )

  expect listed(text, newsroom.scripts()) == []
}

test "an example, a longer name or another script's section explains nothing" {
  text = each(
    "",
    "captions.py restart --channel 4",
    "Run `captions.py reboot --channel 4`.",
    "If it's stuck, run captions.py restart --channel 4 and wait.",
    "Give captions.py a --channel-name.",
    "If captions.py hangs, try `grep -c error log`.",
    "If it's stuck, run captions.py reboot --channel 4 and wait.",
    "# captions.py\n# Router\n$ python -m router\n--channel is the input.",
    "captions.py\n===\n\nrouter.py\n===\n\n--channel is the input.",
    "# captions.py\n# router.py\n## Options\n--channel is the input.",
  )

  expect listed(text, newsroom.scripts()) == ["captions.py restart: --channel"]
}

test "help explains an option, and a required group's members count as required" {
  reading = newsroom.read_script("""
    import argparse
    parser = argparse.ArgumentParser()
    parser.add_argument("--feed", required=True, help="which feed to show")
    group = parser.add_mutually_exclusive_group(required=True)
    group.add_argument("--text", help="what to show")
    group.add_argument("--file")
    parser.parse_args()
    """)

  expect listed("", Catalog([catalog.Script { path: "ticker.py", reading }]))
    == ["ticker.py: --file (one of a required group)"]
}

test "another program's option or a hidden comment explains nothing" {
  text = each(
    "captions.py logs errors.\n\n    grep -c error log",
    "If captions.py hangs, count the errors with grep -c error log.",
    "<!-- TODO: explain --channel -->",
  )

  expect listed(text, newsroom.scripts()) == ["captions.py restart: --channel"]
}
