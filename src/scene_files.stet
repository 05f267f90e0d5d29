// Every use of the disk.
import io
import ./designs { Design }
import ./scenes { Scene }

// Why a file can't be used, in the words that follow its name.
pub data Complaint { text: Text }

pub fn load_scene(path: Path) -> Scene {
  design = parse(io.read(path) catch e { fail unreadable(e) })
  Scene.new(design.title, design.story, design.board) catch e { fail Complaint { text: e.verdict } }
}

// Only a missing file begins afresh, or saving could replace one that was merely unreadable.
pub fn load_or_begin(path: Path) -> Design {
  parse(io.read(path) catch e {
    if e.reason is :missing { return Design.untitled() }
    fail unreadable(e)
  })
}

// The file is replaced whole or not at all.
pub fn save(path: Path, design: Design) {
  // What's written opens as exactly this design.
  claim before io.save(target, file) { identical(target, path) and opens_as(file, design) }

  file = design.file_text()
  if not opens_as(file, design) { panic("a design is read back as it was written") }
  io.save(path, file)
}

fn opens_as(file: [u8], design: Design) -> Bool {
  (designs.read(file) == design) catch _ { false }
}

fn unreadable(e: io.Error) -> Complaint { Complaint { text: "can't read it: {e.reason}" } }

fn parse(file: [u8]) -> Design {
  designs.read(file) catch mistake { fail Complaint { text: mistake.text() } }
}
