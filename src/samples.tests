// Scene files for tests.
import ./designs { Design }

pub const ford = """
  The Ford
  I need something that floats.
  Hut......
  RiverPond
  .........
  ..Bat....
  @..Coat..

  """

pub const yard = """
  The Yard

  .HutElm.......
  .Forest.......
  .Bed@.........
  ..............
  ..Bell...Mat..
  ..............
  .Rod..Bowl.Pod
  ..............

  """

pub const warm = "Warm\n\nFireSand\nOak.@Hut\n"

pub const dry = ford.replace("Coat", "Rock")
pub const typo = ford.replace("Coat", "Colt")
pub const shut = yard.replace(".Bed@.........", "Bed@..........")
pub const hot = warm.replace("Oak.@Hut", "Oak@.Hut")

pub fn design(file: Str) -> Design {
  designs.read(file) catch e { panic("{e.text()}") }
}
