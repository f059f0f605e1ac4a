test "typos, other spellings and longer or shorter names are close" {
  known: List<Text> = ["--channel", "--dry-run", "--delay-seconds", "-f"]
  expect closest(each("--chanel", "--chanenl", "-channel", "--channel-id"), known) == ["--channel"]
  expect closest(each("--dry_run", "--dryrun", "--DRY-RUN"), known) == ["--dry-run"]
  expect closest("--delay", known) == ["--delay-seconds"]
  expect closest(each("--volume", "-x", ""), known) == []
}

test "ties are all kept" {
  expect closest("sta", ["start", "status", "x"]) == ["start", "status"]
}

test "an opposite, or another number, is never close" {
  (one, other) = each(
    ("--captions", "--no-captions"),
    ("--mute-audio", "--unmute-audio"),
    ("connect", "disconnect"),
    ("--include", "--exclude"),
    ("--min-delay", "--max-delay"),
    ("captions-on", "captions-off"),
    ("--enable-captions", "--disable-captions"),
    ("studio-4", "studio-5"),
    ("--with-captions", "--without-captions"),
    ("--sound-mute", "--sound-unmute"),
  )

  expect closest(one, [other]) == [] and closest(other, [one]) == []
}

test "each kind of slip counts once" {
  (typed, slips) = each(("feed", 0), ("fed", 1), ("feeds", 1), ("fead", 1), ("efed", 1), ("", 4))
  expect edit_distance(typed.char_list(), "feed".char_list()) == slips
}

test "an opposite isn't close in another form, or beside its partner" {
  (one, other) = each(
    ("--excluded-channels", "--include-channels"),
    ("--unmuted-audio-track", "--mute-audio-track"),
    ("stopCaptions", "startCaptions"),
    ("--no-emergancy-alerts", "--emergency-alerts"),
    ("--no-notices-on-the-ticker", "--notice-on-the-ticker"),
    ("--with-captions-overlay", "--no-captions-overlay"),
    ("--start-captions-at-strat", "--stop-captions-at-start"),
    ("--show-the-weather-ticker-hide-logo", "--hide-the-weather-ticker-show-logo"),
    ("captions-on-off", "captions-off-on"),
  )

  expect closest(one, [other]) == [] and closest(other, [one]) == []
}

test "a name is still close if nothing in it is reversed" {
  (one, other) = each(
    ("--nocaption", "--no-captions"),
    ("--n-captions", "--no-captions"),
    ("--un-mute", "--unmute"),
    ("--out-file", "--outfile"),
    ("--time-out", "--timeout"),
    ("--nonstop", "--non-stop"),
    ("--noninteractiv", "--non-interactive"),
    ("--nointeractive", "--non-interactive"),
    ("--time", "--timeout-seconds"),
    ("--nput", "--input"),
    ("--channel-no", "--channel"),
    ("--ticker-delay-seconds", "--ticker-delay-in-seconds"),
    ("start-stpo-captions", "start-stop-captions"),
    ("start-stop-captons", "start-stop-captions"),
    ("stop", "stop-start"),
    ("feed", "feed-no-audio"),
    ("purge", "purge-index"),
  )

  expect closest(one, [other]) == [other] and closest(other, [one]) == [one]
}
