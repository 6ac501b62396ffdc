// Tests of the vocabulary that --words lists.
import server/scenarios
import /src/main { expect_output, language, small_history }

test "the vocabulary is listed in either mode" with scenarios {
  expected = """
    Talu   ka.ba  sun
    Talu   tak    stone
    Coast  kap    sun
    Coast  tak    stone
    Coast  si.ba  sea salt

    """
  expect_output("history --words sequential", small_history, expected)
  expect_output("--words simultaneous", small_history, expected.replace("kap", "kab"))
}

test "simultaneous changes swap sounds and compete for places, and a lost word can come back"
    with scenarios {
  events = """
    word pate swap
    word ooo three
    word sta stand
    word i go
    century 1
    change Talu raising: a > e
    change Talu lowering: e > a
    change Talu merger: o o > i
    change Talu prothesis: 0 > e / # _ s
    change Talu rival: 0 > i / # _ s
    change Talu loss: i > 0
    split Coast from Talu
    century 2
    change Coast filling: 0 > h / # _ #
    """
  stdout = """
    Talu   pe.ta  swap
    Talu   i.o    three
    Talu   es.te  stand
    Talu   ∅      go
    Coast  pe.ta  swap
    Coast  i.o    three
    Coast  es.te  stand
    Coast  h      go

    """
  expect_output("--words simultaneous", language + events, stdout)
}
