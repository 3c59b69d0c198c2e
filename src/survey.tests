import system { FakeDisk }
import unix { FakeProcess, FileControl, FileInfo }
import ./fixtures { build }

with Fs, Disk, FileInfo, FileControl = FakeDisk.new(), Process = FakeProcess.new()

fn paths(entries: [Entry]) -> List<Text> { entries.map(entry => entry.path).sorted() }

test "a survey lists what it can see, and the folders that are shut" {
  build("""
    755 archive/
    000 archive/a
    500 archive/open/
    644 archive/open/b
    300 archive/open/unlisted/
    644 archive/open/unlisted/c
    600 archive/unentered/
    644 archive/unentered/d
    """)

  survey = look("archive")
  expect paths(survey.entries) == ["", "a", "open", "open/b"]
  expect paths(survey.shut) == ["open/unlisted", "unentered"]
  expect survey.problems.is_empty()
}

test "the top itself may be shut" {
  build("000 archive/\n644 archive/a")
  survey = look("archive")
  expect survey.entries.is_empty() and paths(survey.shut) == [""]
}

test "symbolic links are counted and not followed" {
  build("""
    755 archive/
    755 elsewhere/
    644 elsewhere/a
    soft archive/out ../elsewhere
    soft archive/loop .
    soft archive/broken nothing
    """)

  survey = look("archive")
  expect paths(survey.entries) == [""] and survey.skipped == 3
}

test "what can't be read is a problem, and the rest is still surveyed" {
  build("755 archive/\n644 archive/a\n644 archive/b")
  Fs.denied = ["archive/a"]
  survey = look("archive")
  expect paths(survey.entries) == ["", "b"]
  expect survey.problems == [Problem { path: "a", trouble: :unreadable(:denied) }]
}

test "a folder that turns up twice is entered once" {
  build("755 archive/\n644 archive/a")
  var survey = look("archive")
  survey.add(io.Folder.open_to_read("archive"), Entry { ..top_entry("archive"), path: "mirror" })
  expect paths(survey.entries) == ["", "a"]
  expect survey.problems == [Problem { path: "mirror", trouble: :mounted_twice }]
}

test "the archive has to be a folder" {
  build("644 a")
  expect look("a") fails io.Error { reason: :not_folder, .. }
  expect look("b") fails io.Error { reason: :missing, .. }
}
