import ./lineage { Lineage, latest_form }
import ./mode { Mode }
import ./reader
import ./samples { Events, no_limit }
import ./vocabulary

fn Trace.turns(self, mode: Mode) -> [column.Turn] {
  if mode == :sequential { @sequential.turns } else { @simultaneous.turns }
}

test "each century ends in the comparison's forms, and each column in the listed word" (
  events: Events,
  mode: Mode,
) {
  history = reader.read(samples.history(events))
  listed = vocabulary.final_forms(history, mode, no_limit)
  for compared in lineage.follow_all(history, no_limit) {
    dialect = history.dialects[compared.dialect]
    traced = make_trace(history.phonology.divider(), dialect, compared.word)
    turns = traced.turns(mode)
    expect column.latest(traced.start, turns) == listed[compared.dialect][compared.word]

    for century in 1..=events.size + 1 {
      done = dialect.changes_for(compared.word).count(change => change.century <= century)
      stages = compared.stages.filter(stage => stage.century <= century)
      expect column.latest(traced.start, turns[..done])
        == latest_form(Lineage { ..compared, stages }, mode)
    }
  }
}

test "a change gets a row unless both of its cells are bare" {
  events = """
    word ade salt
    century 1
    change Old nothing: k > g
    change Old apocope: e > 0 / _ #
    change Old hardening: d > t
    change Old devoicing: t > s / _ #
    century 2
    change Old nothing: k > g
    change Old too late: e > i
    """
  history = reader.read(samples.declarations + events)
  expect make_trace(history.phonology.divider(), history.dialects[0], 0).rows() == [1, 2, 3, 5]
}
