// Tests that every letter can be seen on a terminal that has only 16 colors.
import extra/tui { Color, Frame, Style }
import server/scenarios { start_command }
import ./board { Board }
import ./built_in { BuiltIn }
import ./grid { Grid, Square }
import ./helpers
import ./landscape { draw, mark_typing }
import ./machine { type_until, with_samples }
import ./screens { frame_of }
import ./things { Thing }
import ./tiles
import ./words { Word }

fn color_number(color: Color) -> Int? {
  if color is :numbered(number) { return Int(number) }
  [Color.black, :red, :green, :yellow, :blue, :magenta, :cyan, :white].find(color)
}

// Some terminals show bold text in the bright form of its color, which is 8 further on.
fn may_be_invisible(style: Style) -> Bool {
  color = color_number(style.color) else return false
  background = color_number(style.background)
  background == color or (style.bold and background == color + 8)
}

// Returns the letters that a terminal with 16 colors might not show, if it were sent this.
fn invisible_letters(output: Str) -> Text {
  runs = frame_of(output).runs().flat_map(row => row.filter(run => may_be_invisible(run.style)))
  runs.flat_map(run => run.text.bytes.filter(byte => byte.is_letter())).utf8_lossy()
}

fn invisible_in_16_colors(frame: Frame) -> Text {
  var display = tui.Display.new(tui.Modes { palette: :ansi16 })
  invisible_letters(display.draw(frame))
}

test "with 16 colors every word can be read, whether it's plain, marked, typed or covered" {
  (grid, start) = (Grid { columns: 14, rows: 3 }, Square { column: 0, row: 0 })
  below = each("", "SAND", "SEA").words().map(text => Thing { word: helpers.word(text), start })
  traveler = each(start, Square { column: 0, row: 2 })
  for word in Word.all() {
    position = Board.new(grid, [Thing { word, start }] + below, traveler) catch _ { continue }
    var frame = draw(position, [], 0)
    expect invisible_in_16_colors(frame) == ""
    mark_typing(edit frame, start, word.text())
    expect invisible_in_16_colors(frame) == ""
    for thing in 0..position.things.size {
      expect invisible_in_16_colors(draw(position, tiles.of_word(position, thing), 0)) == ""
    }
  }
}

test "with TERM=xterm, no letter in the seven scenes has its background's color" with scenarios {
  with_samples(() => {
    game = start_command("", has_terminal: true)
    for index, scene in BuiltIn.all {
      type_until(game, "{index + 1}", "PLACE   {scene.title}")
      expect invisible_letters(game.terminal_output()) == ""
    }
  })
}
