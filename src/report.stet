// What the command prints.
import unicode
import ./history { History }
import ./lineage { Lineage, Mode }

// Lists every word as it is at the end of the history.
pub fn vocabulary(history: History, lineages: [Lineage], mode: Mode) -> Text {
  rows = lineages.map(lineage => {
    dialect = history.dialects[lineage.dialect]
    spelling = history.phonology.spell(lineage.latest(mode))
    row: List<Text> = [dialect.name, spelling, dialect.words[lineage.word].gloss]
    row
  })

  unicode.format_table(rows, [])
}
