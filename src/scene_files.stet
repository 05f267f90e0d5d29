// Every use of the disk.
import file_changes { Snapshot }
import io
import system { FsError }
import ./designs { Design }
import ./scenes { Scene }

// Why a file can't be used, in the words that follow its name.
pub data Complaint { text: Text }

pub fn load_scene(path: Path) -> Scene {
  design = parse(io.read(path) catch e { fail unreadable(e) })
  Scene.new(design.title, design.story, design.board) catch e { fail Complaint { text: e.verdict } }
}

// The file that a design is saved to.
pub type SceneFile {
  path: Path,
  // What it held when it was last read or written, if it has been. That's frozen because it may
  // have any number of blank lines, and the screen's state is copied at each key.
  known: Frozen<List<u8>>? = none,
}
  claim every method { identical(@path, old @path) }

pub type NotSaved = changed | unreadable(FsError) | unwritable(FsError)

// Only a missing file begins afresh, or saving could replace one that was merely unreadable.
pub fn load_or_begin(path: Path) -> (Design, SceneFile) {
  contents = io.read(path) catch e {
    if e.reason is :missing { return (Design.untitled(), SceneFile { path }) }
    fail unreadable(e)
  }

  (parse(contents), SceneFile { path, known: Frozen.of(contents) })
}

pub fn SceneFile.save(edit self, design: Design) {
  // It writes only where there's no file, or over just the bytes that it knows.
  claim before Snapshot.replace_if_unchanged(replaced, _, _, _) {
    replaced.bytes is none or ((old @known) is some(known) and replaced.bytes == known.value)
  }

  found = look_at(@path) catch e { fail NotSaved.unreadable(e.reason) }
  if found.bytes is not none and found.bytes != @known?.value { fail NotSaved.changed }
  @write_over(found, design)
}

// Saves even over changes that were made elsewhere.
pub fn SceneFile.replace(edit self, design: Design) {
  found = look_at(@path) catch e { fail NotSaved.unreadable(e.reason) }
  @write_over(found, design)
}

fn look_at(path: Path) -> Snapshot {
  // Reading a pipe could wait forever.
  if io.stat(path) is some(stat) and stat.kind is not :file | :folder {
    fail io.error(path, :not_file)
  }

  file_changes.snapshot(path)
}

// The file is replaced whole or not at all.
fn SceneFile.write_over(edit self, found: Snapshot, design: Design) {
  // What's written opens as exactly this design.
  claim before Snapshot.replace_if_unchanged(_, target, file, _) {
    identical(target, old @path) and opens_as(file, design)
  }

  file = design.file_text()
  if not opens_as(file, design) { panic("a design is read back as it was written") }

  // With no mode, a new file would be private whatever the umask.
  found.replace_if_unchanged(@path, file, mode: 0o666) catch e {
    fail if e.reason is :changed { NotSaved.changed } else { NotSaved.unwritable(e.reason) }
  }

  @known = Frozen.of(file.into_bytes())
}

fn opens_as(file: [u8], design: Design) -> Bool {
  (designs.read(file) == design) catch _ { false }
}

fn unreadable(e: io.Error) -> Complaint { Complaint { text: "can't read it: {e.reason}" } }

fn parse(file: [u8]) -> Design {
  designs.read(file) catch mistake { fail Complaint { text: mistake.text() } }
}
