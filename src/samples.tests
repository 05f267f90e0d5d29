// Scene files for tests.
import ./designs { Design }
import ./scenes { Scene }

pub const ford = """
  The Ford
  I need something that floats.
  Hut......
  RiverPond
  .........
  ..Bat....
  @..Coat..

  """

pub const yard = """
  The Yard

  .HutElm.......
  .Forest.......
  .Bed@.........
  ..............
  ..Bell...Mat..
  ..............
  .Rod..Bowl.Pod
  ..............

  """

pub const warm = "Warm\n\nFireSand\nOak.@Hut\n"
pub const hot_water = "Hot Water\nI can sail.\n......Fire\n@Log.Ocean\nHut.......\n"

// With no water or fire, its picture doesn't change as time passes.
pub const still = "Still\n\nHut......\n..Bat.Oak\n@..Coat..\n"

pub const dry = ford.replace("Coat", "Rock")
pub const typo = ford.replace("Coat", "Colt")
pub const shut = yard.replace(".Bed@.........", "Bed@..........")
pub const hot = warm.replace("Oak.@Hut", "Oak@.Hut")

pub fn design(file: Str) -> Design {
  designs.read(file) catch e { panic("{e.text()}") }
}

pub fn scene(file: Str) -> Scene {
  found = design(file)
  Scene.new(found.title, found.story, found.board) catch _ { panic("{found.title} has no par") }
}
