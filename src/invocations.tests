fn script_in(line: Str) -> Text? { of(shell.split(line)[0].words, catalog.station())?.path }

test "a script is found behind what launches it" {
  prefix = each(
    "",
    "TZ=UTC",
    "sudo -u ops",
    "/usr/bin/python3.11 -u -W ignore",
    "ssh -p 22 playout nohup",
    "timeout 30 env A=b.py python",
    "docker exec studio python3",
    "uv run",
  )

  expect script_in("{prefix} ticker.py --load other.py") == "ticker.py"
}

test "a script may be a module, or have no extension" {
  expect script_in("python -m east.ticker") == "east/ticker.py"
  expect script_in("./captions restart") == "./captions"
}

test "naming a script isn't running it" {
  line =
    each("less ticker.py", "sudo vim ticker.py", "python -m pdb ticker.py", "pkill -f ticker.py")
  expect script_in(line) is none
}
