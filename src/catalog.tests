pub fn station() -> Catalog {
  catalog_of(["east/ticker.py", "west/ticker.py", "bin/captions"])
}

test "folders choose between scripts of one name" {
  expect station().find("/opt/tv/captions") == [2]
  expect station().find("/opt/west/ticker.py") == [1]
  expect station().find("./ticker.py") == [0, 1]
  expect station().find("crawl.py") == []
}

fn catalog_of(paths: [Text]) -> Catalog {
  Catalog(paths.map(path => Script { path, reading: :no_parser }))
}

test "./ doesn't choose between scripts" {
  expect catalog_of(["./ticker.py", "./old/ticker.py"]).find("./ticker.py") == [0, 1]
}

test "where the checker is run from doesn't change which script is found" {
  paths: List<Text> = ["ticker.py", "old/ticker.py", "east/old/ticker.py"]
  starts = ["", "./", "../", "../../", "/"]
  (folder, typed) = (each(starts), "{each(starts)}{each(paths)}")
  expect catalog_of(paths.map(path => "{folder}{path}")).find(typed)
    == catalog_of(paths).find(typed)
}

// The paths are as they're given from inside `folder`.
fn module_among(folder: Str, paths: [Text], name: Str) -> ModuleFile? {
  Catalog(paths.map(path => Script {
    path,
    location: "{folder}/{path.trim_prefix("./")}",
    reading: :no_parser,
  })).module_file(name)
}

test "a package wins over a file inside it, however its folder is given" {
  (folder, start) = each(("", "s/crawl"), ("/s", "crawl"), ("/s", "./crawl"), ("/s/crawl", "."))
  paths: List<Text> = ["{start}/__main__.py", "{start}/crawl.py"]
  expect module_among(folder, paths, "crawl") == ModuleFile { path: "crawl/__main__.py" }
  expect module_among(folder, paths, "crawl.crawl") == ModuleFile { path: "crawl/crawl.py" }
}

test "a dotted name is only in doubt if a path shows other folders" {
  expect module_among("/s", [each("go.py", "./go.py", "tv/go.py", "x/east/tv/go.py")], "east.tv.go")
    == ModuleFile { path: "east/tv/go.py" }
  expect module_among(
    "/s",
    [each("s/go.py", "west/tv/go.py", "s/go/__main__.py")],
    "east.tv.go",
  )?.doubt == "no script's folders match east.tv.go"
}

const either = "crawl could be a file or a package"

test "a file that's apart from a package puts it in doubt, however they're given" {
  start = each("s/crawl/", "crawl/", "./crawl/", "./", "")
  scripts: List<Script> = [
    Script { path: "{start}__main__.py", location: "/s/crawl/__main__.py", reading: :no_parser },
    Script { path: "/old/crawl.py", location: "/old/crawl.py", reading: :no_parser },
  ]

  expect Catalog(scripts).module_file("crawl")?.doubt == either
}

test "a file is compared with each package that fits as well" {
  paths: List<Text> = each(
    ["a/crawl.py", "a/crawl/__main__.py", "b/crawl/__main__.py"],
    ["a/crawl.py", "a/crawl/__init__.py", "b/crawl/__main__.py"],
    [
      "a/crawl/crawl.py", "a/crawl/__main__.py", "a/crawler/crawl/__init__.py",
      "a/crawler/crawl.py",
    ],
  )

  expect module_among("/s", paths, "crawl")?.doubt == either
}

test "folders break a tie between a file and a package" {
  paths: List<Text> = ["east/crawl.py", "west/crawl/__main__.py"]
  expect module_among("/s", paths, "east.crawl") == ModuleFile { path: "east/crawl.py" }
  expect module_among("/s", paths, "west.crawl") == ModuleFile { path: "west/crawl/__main__.py" }
}

test "a tie between scripts of one name keeps its own reason" {
  expect module_among("/s", ["a/crawl.py", "b/crawl.py", "c/crawl/__main__.py"], "crawl")
    == ModuleFile { path: "crawl.py" }
  expect module_among(
    "/s",
    ["a/crawl/crawl.py", "a/crawl/__main__.py", "b/crawl/__main__.py"],
    "crawl",
  ) == ModuleFile { path: "crawl/__main__.py" }
}
