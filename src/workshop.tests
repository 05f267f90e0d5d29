import ./samples { design, ford }

fn Workshop.lay(edit self, spelling: Str) {
  @begin_word()
  for letter in spelling.bytes { @type_letter(letter) }
  @lay_word()
}

// Erases some characters, adds some, and tries to keep what that leaves.
fn Workshop.rewrite(edit self, prose: Prose, erased: Int, more: Str) {
  @begin_draft(prose)
  for _ in 0..erased { @erase_from_draft() }
  for character in more.chars { @add_to_draft("{character}") }
  @keep_draft()
}

test "the cursor starts at top left, and stays on the board" {
  var workshop = Workshop.new(design(ford))
  workshop.go(each(:up, :left))
  expect workshop.cursor == Square { column: 0, row: 0 }
  for _ in 0..20 {
    workshop.go(:right)
    workshop.go(:down)
  }

  expect workshop.cursor == Square { column: 8, row: 4 }
}

test suggestions_for {
  "COA" => "COAL COAST COAT"
  "BAT" => "BAT"
  "ZZ"  => ""
}

fn suggestions_for(typed: Str) -> Text { suggestions(typed).map(word => word.text()).join(" ") }

test "a draft begins as the text stands, and changes the design only once it's kept" {
  (prose, text) = each((Prose.title, "The Ford"), (Prose.story, "I need something that floats."))
  var workshop = Workshop.new(design(ford))
  workshop.begin_draft(prose)
  expect workshop.mode is :writing(draft) and draft == Draft { prose, text }
  expect not workshop.has_unsaved_work()
  workshop.add_to_draft(" II!")
  workshop.erase_from_draft()
  expect workshop.design == design(ford) and workshop.has_unsaved_work()

  if each(true, false) {
    workshop.keep_draft()
    expect workshop.design == design(ford.replace(text, "{text} II"))
  } else {
    workshop.give_up()
    expect workshop.design == design(ford) and not workshop.has_unsaved_work()
  }

  expect workshop.mode is :designing
}

test "a title that's refused stays to be mended" {
  var workshop = Workshop.new(design(ford))
  workshop.rewrite(:title, 9, "")
  expect workshop.note?.text == "A title can't be empty." and workshop.design == design(ford)
  workshop.add_to_draft("A")
  workshop.keep_draft()
  expect workshop.design.title == "A" and workshop.note is none
}

type Step =
  | go(Direction)
  | lay_elm
  | lay_fire
  | lay_nonsense
  | remove
  | place
  | rewrite(Prose, Erased, Text)
  | undo

type Erased = Int where 0 <= it <= 30

test "undo takes back just the steps that changed the design, one at a time" (steps: List<Step>) {
  var workshop = Workshop.new(design(ford)), earlier = List<Design>()
  for step in steps {
    before = copy workshop.design
    match step {
      :go(direction) => workshop.go(direction)
      :lay_elm => workshop.lay("ELM")
      :lay_fire => workshop.lay("FIRE")
      :lay_nonsense => workshop.lay("ELMO")
      :remove => workshop.remove_word()
      :place => workshop.place_traveler()
      :rewrite(prose, erased, more) => {
        workshop.rewrite(prose, erased, more)
        expect workshop.design.board == before.board
        expect design(workshop.design.file_text()) == workshop.design
      }
      :undo => {
        workshop.undo()
        expect workshop.design == (earlier.pop() else before)
        continue
      }
    }

    if workshop.design != before {
      expect workshop.note is none
      earlier.push(before)
    }
  }

  for expected in reverse earlier {
    workshop.undo()
    expect workshop.design == expected
  }

  workshop.undo()
  expect workshop.design == design(ford) and workshop.note?.text == "There's nothing to undo."
}
