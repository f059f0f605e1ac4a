import ./newsroom

fn given(paths: Str) -> Sources {
  Sources(paths.words().map(path => newsroom.source_file(path, "")))
}

test "the first folder wins, then a package, and a folder with no __init__.py comes last" {
  (paths, winner) = each(
    ("old/tv.py new/tv.py", "new/tv.py"),
    ("old/tv/__init__.py new/tv.py", "new/tv.py"),
    ("new/tv.py new/tv/__init__.py", "new/tv/__init__.py"),
    ("new/tv/cli.py old/tv.py", "old/tv.py"),
  )

  sources = given(paths)
  expect sources.files[try sources.find("tv", ["/new", "/old"])?.file].path == winner
}

test "folders with no __init__.py make one package, and other folders aren't searched" {
  sources = given("old/tv/a.py new/tv/deep/b.py other/tv.py other/cli.py new/tv/cli.py")
  expect sources.find("tv", ["/new", "/old"])
    == ImportTarget { file: none, folders: ["/new/tv", "/old/tv"] }
  expect sources.find("cli", ["/new", "/old"]) is none
}

test "a rival may be in any folder, but has to answer to the whole name" {
  sources = given("lib/tv/cli.py other/radio/cli.py")
  expect sources.has_rival("cli", ImportTarget { file: 0 })
  expect not sources.has_rival("tv.cli", ImportTarget { file: 0 })
}
