import parley
import parley/source { Source, text }
import ./helpers { load, mistake_in, say }

fn menu() -> Source {
  var texts = Source()
  texts.add_language("velmic")
  texts.add_language("common")
  texts.declare("quit")
  texts.declare("play")
  texts.add_message("common", "quit", [text("Quit")])
  texts.add_message("common", "play", [text("Pl"), text(""), text("ay")])
  texts.add_message("velmic", "play", [text("Igrať")])
  texts
}

test "each language has its own wording" {
  catalog = load(menu())
  expect say(catalog, "common", "play").text == "Play"
  expect say(catalog, "common", "quit").text == "Quit"
  expect say(catalog, "velmic", "play").text == "Igrať"
  expect say(catalog, "velmic", "quit") fails parley.FormatError.untranslated_message
  expect catalog.message("pause") fails :unknown_name("pause")
}

test "text that won't fit is cut, and its full size is reported" {
  said = say(load(menu()), "velmic", "play", room: 5)
  expect said.text == "Igra" and said.report.full_size == 6 and said.report.is_cut()
  expect not say(load(menu()), "velmic", "play", room: 6).report.is_cut()
}

test "text of any length comes out whole, and the rest of the buffer is left alone" {
  words = "剣".repeat(each(0, 1, 82, 83, 165, 30_000)) + "x".repeat(each(0..3))
  var texts = menu()
  texts.add_message("velmic", "quit", [text(words)])
  expect say(load(texts), "velmic", "quit", room: words.size + 40).text == words
}

test "text that takes several steps is cut between characters too" {
  var texts = menu()
  start = "x".repeat(each(0..5))
  texts.add_message("velmic", "quit", [text(start), text("剣\u{301}".repeat(110))])
  catalog = load(texts)
  for room in 0..=550 {
    said = say(catalog, "velmic", "quit", room: start.size + room)
    expect said.text == start + "剣\u{301}".repeat(room / 5)
  }
}

test "an id from before an update is refused" {
  var texts = menu(), buffer = [u8(0); 8]
  before = load(texts)
  texts.declare("about")
  after = load(texts)
  (common, quit) = (after.language("common"), after.message("quit"))
  expect after.format(common, before.message("quit"), [], edit buffer) fails :foreign_id
  expect after.format(before.language("common"), quit, [], edit buffer) fails :foreign_id
  expect after.language_name(before.language("common")) fails :foreign_id
}

test "a source with nothing in it compiles" {
  expect load(Source()).language("common") fails :unknown_name("common")
}

fn mistake_after(change: fn(edit Source)) -> Text {
  var texts = menu()
  change(edit texts)
  mistake_in(texts)
}

test "an unknown or repeated name is a mistake" {
  expect mistake_after((edit texts) => texts.add_language("common"))
    == `the language "common" is given twice`
  expect mistake_after((edit texts) => texts.declare("play")) == `the message "play" is given twice`
  expect mistake_after((edit texts) => texts.add_message("velmic", "play", []))
    == `velmic: play: the message "play" is given twice`
  expect mistake_after((edit texts) => texts.add_message("velmic", "paly", []))
    == `velmic: paly: there's no message "paly"`
  expect mistake_after((edit texts) => texts.add_message("orcish", "play", []))
    == `orcish: play: there's no language "orcish"`
}

test "a language lists each case and gender once" {
  expect mistake_after((edit texts) => texts.add_language("sael", cases: ["of", "of"]))
    == `sael: the case "of" is given twice`
  expect mistake_after((edit texts) => texts.add_language("sael", genders: ["sun", "sun"]))
    == `sael: the gender "sun" is given twice`
}
