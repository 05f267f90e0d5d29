import ./samples { design, ford }

fn Workshop.lay(edit self, spelling: Str) {
  @begin_word()
  for letter in spelling.bytes { @type_letter(letter) }
  @lay_word()
}

test "the cursor starts at top left, and stays on the board" {
  var workshop = Workshop.new(design(ford))
  workshop.go(each(:up, :left))
  expect workshop.cursor == Square { column: 0, row: 0 }
  for _ in 0..20 {
    workshop.go(:right)
    workshop.go(:down)
  }

  expect workshop.cursor == Square { column: 8, row: 4 }
}

test suggestions_for {
  "COA" => "COAL COAST COAT"
  "BAT" => "BAT"
  "ZZ"  => ""
}

fn suggestions_for(typed: Str) -> Text { suggestions(typed).map(word => word.text()).join(" ") }

type Step = go(Direction) | lay_elm | lay_fire | lay_nonsense | remove | place | undo

test "undo takes back just the steps that changed the design, one at a time" (steps: List<Step>) {
  var workshop = Workshop.new(design(ford)), earlier = List<Design>()
  for step in steps {
    before = copy workshop.design
    match step {
      :go(direction) => workshop.go(direction)
      :lay_elm => workshop.lay("ELM")
      :lay_fire => workshop.lay("FIRE")
      :lay_nonsense => workshop.lay("ELMO")
      :remove => workshop.remove_word()
      :place => workshop.place_traveler()
      :undo => {
        workshop.undo()
        expect workshop.design == (earlier.pop() else before)
        continue
      }
    }

    if workshop.design != before {
      expect workshop.note is none
      earlier.push(before)
    }
  }

  for expected in reverse earlier {
    workshop.undo()
    expect workshop.design == expected
  }

  workshop.undo()
  expect workshop.design == design(ford) and workshop.note?.text == "There's nothing to undo."
}
