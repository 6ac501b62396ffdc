// Tests of mistakes in a history, and of what only resembles them.
import server/scenarios
import /src/main { expect_output, expect_refusal, language }

// A mistake in a history is refused in the same way, whatever the options.
fn expect_mistake(history: Str, line: Int, message: Str) {
  options = each("", "--words sequential", "--words simultaneous", "--trace father")
  expect_refusal(options, history, 1, "line {line}: {message}")
}

test "a mistake in the history exits with 1, before a gloss that has no match" with scenarios {
  expect_mistake("vowels a\nsing", 2, "no line begins with 'sing'")
}

test "a sound that's declared too late for a class is refused" with scenarios {
  input = """
    vowels a
    consonants t d
    class Vowel = V
    vowels e
    language Talu
    word ete summer
    century 1
    change Talu lenition: t > d / Vowel _ Vowel
    """
  expect_mistake(input, 4, "the class 'Vowel' has already used V; declare the sounds above it")
}

test "a sound that's declared too late for an onset is refused" with scenarios {
  input = "vowels a\nconsonants t s r\nonsets tsr\nconsonants ts\nlanguage Talu\nword atsra star\n"
  expect_mistake(input, 4, "the onset 'tsr' would be cut differently; declare the sounds above it")
}

test "a spelling that's refused is quoted as it was typed" with scenarios {
  (history, line, spelling) = each(
    (language + "word lupe wolf\nword *ˈ. nothing\n", 9, "*ˈ."),
    (language + "word *lu.pe wolf\nword ka*ta house\n", 9, "ka*ta"),
    (language + "word ˈlu.pe wolf\ncentury 1\nborrow Talu *ˈzu.ka sugar\n", 10, "*ˈzu.ka"),
    (language.replace("tr dr", "tr .dr") + "word lu.pe wolf\n", 6, ".dr"),
  )
  expect_mistake(history, line, "'{spelling}' isn't made of the declared sounds")
}

test "a dictionary's stress is refused where stress is part of a sound" with scenarios {
  input = """
    vowels a ˈa ə
    consonants t
    language Talu
    word tˈa.ta father
    word ˈta.ta uncle
    century 1
    change Talu reduction: a > ə
    """
  message = "'ˈta.ta' would lose a ˈ, but this history writes stress as part of a sound"
  expect_mistake(input, 5, message)
}

const clusters = language + """
  word alte high
  word atga stone
  century 1

  """

test "a class that changes place is refused, with its line and its name" with scenarios {
  (rule, class) =
    each(("Sonorant Stop > Stop Sonorant", "Stop"), ("Stop Voiced > Voiced", "Voiced"))
  message = "'{class}' changes place, but classes pair by position; "
    + "to ask for that pairing, put it in braces after the >, as \{{class}}"
  expect_mistake("{clusters}change Talu moving: {rule}\n", 11, message)
}

test "a set that changes place is refused, with its line and its sounds" with scenarios {
  (rule, set) = each((`{r l} {t k} > {t k} {r l}`, `{t k}`), (`{t k}{d g} > { d  g }`, `{d g}`))
  message = "'{set}' changes place, but sets pair by position; write the change sound by sound"
  expect_mistake("{clusters}change Talu metathesis: {rule}\n", 11, message)
}

test "a class that keeps its place, or is in braces, pairs by position" with scenarios {
  changes = """
    change Talu voicing: Stop Voiced > Voiced Voiced
    change Talu pairing: Sonorant Stop > \{Stop} \{Sonorant}
    """
  expect_output("--words sequential", clusters + changes, "Talu  ak.re  high\nTalu  ad.ga  stone\n")
}

test "a change that looks past the word's edge is refused" with scenarios {
  input = "{language}word tate father\ncentury 1\nchange Talu elision: e > 0 / _ # V\n"
  expect_mistake(input, 10, "the environment looks past a #, but a change sees only one word")
}

test "a history that only comes close to each slip is accepted" with scenarios {
  input = """
    vowels a e ˈa ə
    class Vowel = V
    consonants t k d r l s
    class Stop = t k
    onsets t-sr
    consonants ts
    language Talu
    word ˌka.tˈa.ta father
    word ˈal.te high
    word et-sre river
    century 1
    change Talu lenition: t > d / Vowel _ Vowel
    change Talu reduction: a > ə
    change Talu exchange: \{r l} \{t k} > \{l r} \{t k}
    change Talu apocope: e > 0 / Stop _ # .
    """
  stdout = """
    Talu  kə.dˈa.də  father
    Talu  ˈart       high
    Talu  e.t-s-r-e  river

    """
  expect_output("--words sequential", input, stdout)
}
