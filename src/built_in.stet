// The game's own scenes, in the order that they're played. The traveler tells each story.
import ./maps
import ./scenes { Scene }

pub table BuiltIn | title: Str {
  brook           | "The Brook"
  desert          | "Just Deserts"
  ferry           | "The Ferry"
  wildfire        | "Wildfire"
  range           | "Moving Mountains"
  castle          | "The Waiter's Moat"
  home            | "The Long Way Home"
}

// They're solved like any others, which takes a few milliseconds in all.
pub fn all_scenes() -> List<Scene> { BuiltIn.all.map(each => each.scene()) }

pub fn BuiltIn.scene(self) -> Scene {
  start = maps.read(map(self)) catch _ { panic("the map of {@name} has a mistake") }
  Scene.new(@title, story(self), start) catch _ { panic("{@name} has no par") }
}

table story(scene: BuiltIn) -> Str {
  :brook    => "I want to get HOME, but I can't swim, and that CAT won't budge. Press Space, and try taking the R out of the BROOK."
  :desert   => "Someone has spelled this canyon wrong. I'd settle for a stable tonight, but a word needs an empty square on its right to grow."
  :ferry    => "The INN is across the bay. If something here would float, I could push it in, climb aboard and sail."
  :wildfire => "The FIRE has caught the whole hedgerow, and the gap is too hot to pass. I may only need to borrow a letter for a while."
  :range    => "One mountain RANGE, one RIVER, and only one letter to spare."
  :castle   => "I have a PLAN for reaching the CASTLE, though it wouldn't bear my weight yet. And why is there a WAITER in the moat?"
  :home     => "Scalding STEAM, a POOL, a MOAT, and no shelter in sight. Well, they say that home is where the HORSE is."
}

table map(scene: BuiltIn) -> Str {
  :brook    => """
    Birch......Elm
    .Home......Yew
    ..............
    FenceCat.Cliff
    Oak.....Willow
    Elm.......Tree
    HillBrookAspen
    Yew.@.........
    """
  :desert   => """
    Mesa.......Tor
    Palm..TableTor
    Butte.........
    CragDessertTor
    Rock....Cactus
    .........Butte
    Palm.@.Nail...
    """
  :ferry    => """
    Birch......Inn
    Elm...........
    CliffLagoonOak
    RiverOceanPond
    Oak....Coat...
    Elm.Bat..Cedar
    Yew.......@...
    """
  :wildfire => """
    Forest...Tent.
    Birch.........
    CliffPin.Aspen
    Rock....Willow
    Fire.......Elm
    GorseHedge.Oak
    ..............
    Yew.@....Cedar
    """
  :range    => """
    Cedar....Cabin
    CragRiverCliff
    ..............
    ..Boat........
    Yew...........
    RockFirRange..
    Elm.@...Forest
    """
  :castle   => """
    ..Castle...Oak
    WallStarPeak..
    Elm......Tower
    CragWaiterRock
    LagoonRiverSea
    Rock......Bat.
    Yew.Plan..Tree
    Birch..@...Elm
    """
  :home     => """
    Birch.Horse...
    FenceMoatTower
    Oak...........
    Elm.......Tree
    RockPool.Cliff
    ........Willow
    ...SteamBall..
    .@......Forest
    """
}
