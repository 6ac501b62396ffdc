import ./lineage { latest_form }
import ./reader
import ./samples { Events, no_limit }

test "each word ends as its lineage does" (events: Events, mode: Mode) {
  history = reader.read(samples.history(events))
  expect final_forms(history, mode, no_limit).flat_map(forms => forms)
    == lineage.follow_all(history, no_limit).map(compared => copy latest_form(compared, mode))
}
