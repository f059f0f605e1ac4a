// A few scripts for other tests to check commands against.
import ./catalog { Catalog, Script }
import ./file_paths
import ./studies
import ./reader
import ./sources { SourceFile, Sources }

pub const captions = """
  import argparse
  parser = argparse.ArgumentParser()
  parser.add_argument("--studio")
  commands = parser.add_subparsers(dest="command", required=True)
  commands.add_parser("status").add_argument("--since", type=lambda text: text)
  restart = commands.add_parser("restart")
  restart.add_argument("-c", "--channel", type=int, required=True)
  restart.add_argument("--charset", choices=["latin", "unicode"])
  restart.add_argument("--unmute", action="store_true")
  mode = restart.add_mutually_exclusive_group()
  mode.add_argument("--force", action="store_true")
  mode.add_argument("--dry-run", action="store_true")
  parser.parse_args()
  """

pub const ticker = """
  import argparse
  parser = argparse.ArgumentParser()
  parser.add_argument("--channel", type=int, choices=[2, 4, 7], required=True, help="on air")
  parser.add_argument("--feed", choices=["news", "weather"])
  parser.add_argument("--studio", choices=["studio-a", "studio-b"])
  parser.add_argument("--text")
  parser.parse_args()
  """

pub const router = """
  import argparse, plugins
  parser = argparse.ArgumentParser()
  plugins.add_options(parser)
  parser.parse_args()
  """

pub fn source_file(path: Str, source: Str) -> SourceFile {
  location = "/{path}"
  home = copy file_paths.folder_of(location)
  SourceFile {
    path,
    location,
    home,
    identity: (0, 0, path),
    source: copy source.bytes,
    is_script: true,
  }
}

pub fn read_script(source: Str) -> reader.Reading {
  studies.read_scripts(Sources([source_file("script.py", source)]))[0].reading
}

pub fn scripts() -> Catalog {
  Catalog([
    Script { path: "captions.py", reading: read_script(captions) },
    Script { path: "router.py", reading: read_script(router) },
  ])
}
