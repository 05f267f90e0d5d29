// Every use of the disk.
import io
import ./designs { Design, Mistake }
import ./scenes { Scene }

// Why a file can't be used, in the words that follow its name.
pub data Complaint { text: Text }

pub fn load_scene(path: Path) -> Scene {
  design = load(path)
  Scene.new(design.title, design.story, design.board) catch e { fail Complaint { text: e.verdict } }
}

fn load(path: Path) -> Design {
  designs.read(io.read(path)) catch e {
    fail Complaint {
      text: match e {
        io.Error(error) => "can't read it: {error.reason}"
        Mistake(mistake) => mistake.text()
      },
    }
  }
}
