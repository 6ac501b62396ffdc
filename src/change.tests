import ./samples

// Lists each site as its start and its replacement.
fn found(change: Str, word: Str) -> Text {
  sites = samples.change(change).sites(samples.form(word))
  sites.map(site => "{site.start}{site.replacement.join("")}").join(" ")
}

test "a class turns into its partner, sound by sound" {
  expect found(`{p t k} > {b d g} / V _ V`, "kapita") == "2b 4d"
  expect found(`s {p t} > s {b d} r`, "asta") == "1sdr"
}

test "an environment can name the edge of a word or a syllable" {
  expect found("V > 0 / _ #", "apa") == "2"
  expect found("V > 0 / # _", "apa") == "0"
  expect found("C > s / _ .", "aptatrak") == "1s 7s"
  expect found("a > e / . C _", "patra") == "1e"
}

test "an insertion's sites are gaps" {
  expect found("0 > e", "ta") == "0e 1e 2e"
  expect found("∅>e/#_s C", "stast") == "0e"
}

test "an edge before the _ is a start, and one after it is an end" {
  expect found("0 > e / # _", "tata") == "0e"
  expect found("0 > e / _ #", "tata") == "4e"
  expect found("0 > e / . _", "tata") == "0e 2e"
  expect found("0 > e / _ .", "tata") == "2e 4e"
}

test "sites may overlap" { expect found("a a > e", "aaa") == "0e 1e" }

test "a match that changes nothing isn't a site" { expect found("V > a", "pate") == "3a" }

fn site(start: Size, end: Size) -> Site { Site { start, end, replacement: [] } }

expect site(0, 2).overlaps(site(1, 3)) and not site(0, 2).overlaps(site(2, 3))
expect site(1, 1).overlaps(site(1, 1)) and site(1, 1).overlaps(site(0, 2))
expect not site(1, 1).overlaps(site(1, 2)) and not site(1, 1).overlaps(site(0, 1))
