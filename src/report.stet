// What the command prints.
import unicode
import ./change { Change }
import ./column { Column }
import ./history { History, Word }
import ./interaction { Mark }
import ./lineage { Lineage }
import ./mode { Outcome, TooLong }
import ./phonology { Phonology }
import ./reason { Reason }
import ./syllables { Divider, Form }
import ./tracing { Trace }

// Lists every word. `forms` has a list for each dialect.
pub fn vocabulary(history: History, forms: [List<Form>]) -> Text {
  var rows = List<List<Text>>()
  for index, dialect in history.dialects {
    for at, word in dialect.words {
      rows.push([dialect.name, history.phonology.spell(forms[index][at]), word.gloss])
    }
  }

  unicode.format_table(rows, [])
}

fn title(history: History, lineage: Lineage) -> Text {
  word = history.dialects[lineage.dialect].words[lineage.word]
  "{history.phonology.spell(lineage.start)} '{word.gloss}'"
}

fn describe_outcome(phonology: Phonology, outcome: Outcome) -> Text {
  spelling = phonology.spell(outcome.form)
  if outcome.applied.is_empty() { spelling } else { "{spelling} ({outcome.applied.join(", ")})" }
}

fn describe_mark(mark: Mark) -> Text {
  "{mark.cause} {mark.effect.name} {mark.affected else "itself"}: {mark.before} > {mark.after}"
}

table turning_point(differed: Bool, differs: Bool) -> Str? {
  false | true  => "<- separate"
  true  | false => "<- rejoin"
  _     | _     => none
}

// A row of a lineage's table, and the marks that go under it.
data Line { cells: List<Text>, marks: List<Mark> = [] }

fn titled_table(history: History, lineage: Lineage, lines: [Line]) -> Text {
  var text = "{title(history, lineage)} in {history.dialects[lineage.dialect].name}\n"
  grid = unicode.format_table(lines.map(line => copy line.cells), [])
  for at, row in grid.lines() {
    text.add("  {row}\n")
    for mark in lines[at].marks { text.add("    * {describe_mark(mark)}\n") }
  }

  text
}

fn arrival(word: Word) -> Text {
  if word.borrowed_in is some(century) { "{century} (loan)" } else { "start" }
}

// `stage` is a position in the lineage's stages.
fn marks_of(history: History, divider: Divider, lineage: Lineage, stage: Size) -> List<Mark> {
  changes =
    history.dialects[lineage.dialect].changes_in(lineage.word, lineage.stages[stage].century)
  form = if stage == 0 { lineage.start } else { lineage.stages[stage - 1].sequential.form }
  interaction.marks(history.phonology, divider, changes, form)
}

// A table with a row for each century.
fn describe_lineage(history: History, divider: Divider, lineage: Lineage) -> Text {
  phonology = history.phonology
  dialect = history.dialects[lineage.dialect]
  word = dialect.words[lineage.word]
  start = phonology.spell(lineage.start)

  var lines: List<Line> = [
    Line { cells: ["century", "dialect", "sequential", "simultaneous"] },
    Line { cells: [arrival(word), word.first_dialect, start, start] },
  ]
  var differed = false
  for at, stage in lineage.stages {
    var cells: List<Text> = [
      "{stage.century}",
      dialect.name_in(stage.century),
      describe_outcome(phonology, stage.sequential),
      describe_outcome(phonology, stage.simultaneous),
    ]
    if turning_point(differed, stage.differs()) is some(note) { cells.push(note) }
    lines.push(Line { cells, marks: marks_of(history, divider, lineage, at) })
    differed = stage.differs()
  }

  titled_table(history, lineage, lines)
}

// Says where the two histories first separate, and then shows each lineage that diverges.
pub fn comparison(history: History, lineages: [Lineage]) -> Text {
  divergences = lineage.divergences(lineages)
  first = divergences.first() else return "The two histories never separate.\n"
  earliest = lineages[first.lineage]
  dialect = history.dialects[earliest.dialect].name_in(first.century)

  var text = "The two histories separate in century {first.century}, "
  text.add("at {title(history, earliest)} in {dialect}.\n")
  text.add("Lineages that diverge: {divergences.size} of {lineages.size}.\n")
  divider = history.phonology.divider()
  for divergence in divergences {
    text.add("\n{describe_lineage(history, divider, lineages[divergence.lineage])}")
  }

  text
}

fn describe_reason(changes: [Change], reason: Reason) -> Text {
  match reason {
    :lost_to(winner) => "lost to {changes[winner].name}"
    :too_late(cause) => "too late: {changes[cause].name}"
    :too_early(cause) => "too early: {changes[cause].name}"
  }
}

fn describe_cell(phonology: Phonology, changes: [Change], column: Column, at: Size) -> Text {
  if column.turns[at] is :rewrote(form) { return phonology.spell(form) }
  reasons = column.reasons[at].map(reason => describe_reason(changes, reason))
  if reasons.is_empty() { "-" } else { "- ({reasons.join(", ")})" }
}

fn change_line(change: Change, take sequential: Text, take simultaneous: Text) -> Line {
  Line { cells: ["{change.century}", change.dialect, change.name, sequential, simultaneous] }
}

// `rows` are one century's. Its other changes left both columns as they were.
fn century_lines(
  phonology: Phonology,
  changes: [Change],
  traced: Trace,
  rows: [Size],
) -> List<Line> {
  turning_row = traced.turning_row(rows[0], rows[rows.size - 1] + 1)
  rows.map(at => {
    sequential = describe_cell(phonology, changes, traced.sequential, at)
    simultaneous = describe_cell(phonology, changes, traced.simultaneous, at)
    var line = change_line(changes[at], sequential, simultaneous)
    if turning_row == at
        and turning_point(traced.differs_after(at), traced.differs_after(at + 1)) is some(note) {
      line.cells.push(note)
    }

    line
  })
}

// A table with a row for each change.
fn describe_trace(history: History, divider: Divider, lineage: Lineage) -> Text {
  phonology = history.phonology
  dialect = history.dialects[lineage.dialect]
  word = dialect.words[lineage.word]
  changes = dialect.changes_for(lineage.word)
  traced = tracing.make_trace(divider, dialect, lineage.word)
  start = phonology.spell(traced.start)

  var lines: List<Line> = [
    Line { cells: ["century", "dialect", "change", "sequential", "simultaneous"] },
  ]
  for change in traced.before_loan {
    lines.push(change_line(change, "- (before the loan)", "- (before the loan)"))
  }

  lines.push(Line { cells: [arrival(word), word.first_dialect, "", start, start] })
  for rows in traced.rows().chunks_by(at => changes[at].century) {
    century = changes[rows[0]].century
    lines.append(century_lines(phonology, changes, traced, rows))
    if lineage.stages.find_where(stage => stage.century == century) is some(stage) {
      lines[lines.size - 1].marks = marks_of(history, divider, lineage, stage)
    }
  }

  titled_table(history, lineage, lines)
}

pub fn traces(history: History, lineages: [Lineage]) -> Text {
  divider = history.phonology.divider()
  lineages.map(lineage => describe_trace(history, divider, lineage)).join("\n")
}

pub fn no_match(gloss: Str, dialect: Text?) -> Text {
  place = if dialect is some(name) { " in {name}" } else { "" }
  "no word{place} has the gloss '{gloss}'"
}

// Says why there's no comparison, trace or vocabulary. `verb` is what couldn't be done.
pub fn too_long(history: History, found: TooLong, limit: Int, verb: Str) -> Text {
  dialect = history.dialects[found.dialect]
  "in century {found.century} of {found.mode.name} mode, "
    + "'{dialect.words[found.word].gloss}' in {dialect.name} "
    + "has more than {limit.with_commas()} sounds, which is too many to {verb}"
}
