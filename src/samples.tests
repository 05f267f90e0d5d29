// Scene files for tests. Those named bad_ have a mistake, and the rest are well-formed.
import ./designs { Design }
import ./scenes { Scene }

// Par 3. The COAT's O makes the BAT a BOAT, which is pushed onto the RIVER.
pub const ford = """
  The Ford
  I need something that floats.
  Hut......
  RiverPond
  .........
  ..Bat....
  @..Coat..

  """

// There's no way, since nothing can be made to float.
pub const no_boat = ford.replace("Coat", "Rock")

// Par 0, but so roomy that a search gives up once the BED is pushed across the way in.
pub const yard = """
  The Yard

  .HutElm.......
  .Forest.......
  .Bed@.........
  ..............
  ..Bell...Mat..
  ..............
  .Rod..Bowl.Pod
  ..............

  """

// The BED is already across the way in, so a search uses its whole limit, and can't tell.
pub const shut_yard = yard.replace(".Bed@.........", "Bed@..........")

// Par 0. The SAND's first square is too hot to enter, and so is the one left of the traveler.
pub const hot_sand = "Hot Sand\n\nFireSand\nOak.@Hut\n"

// Par 0. The LOG can be launched, but most of the OCEAN is too hot to sail onto.
pub const hot_water = "Hot Water\nI can sail.\n......Fire\n@Log.Ocean\nHut.......\n"

// Par 0. With no water or fire, its picture doesn't change as time passes.
pub const still = "Still\n\nHut......\n..Bat.Oak\n@..Coat..\n"

// COLT isn't in the word list.
pub const bad_word = ford.replace("Coat", "Colt")

// The traveler starts beside the FIRE.
pub const bad_start = hot_sand.replace("Oak.@Hut", "Oak@.Hut")

pub fn design(file: Str) -> Design {
  designs.read(file) catch e { panic("{e.text()}") }
}

pub fn scene(file: Str) -> Scene {
  found = design(file)
  Scene.new(found.title, found.story, found.board) catch _ { panic("{found.title} has no par") }
}
