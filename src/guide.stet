// The page that has the rules and the word list.
import extra/term_ui as ui
import extra/tui { Run, Style }
import ./landscape
import ./narration
import ./words { Kind, Word }

const rules = [
  "Everything is what it spells, and you are (I). Walk into any shelter.",
  "Move a letter from any word to any other, as long as both end up in the list below. A word shrinks and grows at its right end, and needs an empty square to grow into.",
  "Push a word that floats onto water, and you can walk on it. Step toward open water to sail it.",
  "The squares beside a burning word are too hot to stand on.",
]

pub fn show() {
  ui.scroll("guide", () => {
    for rule in rules { ui.text(rule) }
    for kind in Kind.all {
      ui.label("")
      ui.label("Each of these {narration.behavior(kind)}:", style: Style { bold: true })
      ui.styled_text(words_of(kind))
    }
  })
}

fn words_of(kind: Kind) -> List<Run> {
  listed = Word.all().filter(word => word.kind() == kind)
  listed.map(word => Run {
    text: "{word.text()} ",
    style: Style { color: landscape.look(word.family()).color },
  })
}
