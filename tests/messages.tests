import parley
import parley/source { Source, text }
import ./helpers { load, mistake_in, say }

fn menu() -> Source {
  var texts = Source()
  texts.add_language("Velmic")
  texts.add_language("English")
  texts.declare("quit")
  texts.declare("play")
  texts.add_message("English", "quit", [text("Quit")])
  texts.add_message("English", "play", [text("Pl"), text(""), text("ay")])
  texts.add_message("Velmic", "play", [text("Igrať")])
  texts
}

test "each language has its own wording" {
  catalog = load(menu())
  expect say(catalog, "English", "play").text == "Play"
  expect say(catalog, "English", "quit").text == "Quit"
  expect say(catalog, "Velmic", "play").text == "Igrať"
  expect say(catalog, "Velmic", "quit") fails parley.FormatError.untranslated_message
  expect catalog.message("pause") fails :unknown_name("pause")
}

test "text that won't fit is cut, and its full size is reported" {
  said = say(load(menu()), "Velmic", "play", room: 5)
  expect said.text == "Igra" and said.report.full_size == 6 and said.report.is_cut()
  expect not say(load(menu()), "Velmic", "play", room: 6).report.is_cut()
}

test "text of any length comes out whole, and the rest of the buffer is left alone" {
  words = "剣".repeat(each(0, 1, 82, 83, 165, 30_000)) + "x".repeat(each(0..3))
  var texts = menu()
  texts.add_message("Velmic", "quit", [text(words)])
  expect say(load(texts), "Velmic", "quit", room: words.size + 40).text == words
}

test "text that takes several steps is cut between characters too" {
  var texts = menu()
  start = "x".repeat(each(0..5))
  texts.add_message("Velmic", "quit", [text(start), text("剣\u{301}".repeat(110))])
  catalog = load(texts)
  for room in 0..=550 {
    said = say(catalog, "Velmic", "quit", room: start.size + room)
    expect said.text == start + "剣\u{301}".repeat(room / 5)
  }
}

test "an id from before an update is refused" {
  var texts = menu(), buffer = [u8(0); 8]
  before = load(texts)
  texts.declare("about")
  after = load(texts)
  (english, quit) = (after.language("English"), after.message("quit"))
  expect after.format(english, before.message("quit"), [], edit buffer) fails :foreign_id
  expect after.format(before.language("English"), quit, [], edit buffer) fails :foreign_id
  expect after.language_name(before.language("English")) fails :foreign_id
}

test "a source with nothing in it compiles" {
  expect load(Source()).language("English") fails :unknown_name("English")
}

fn mistake_after(change: fn(edit Source)) -> Text {
  var texts = menu()
  change(edit texts)
  mistake_in(texts)
}

test "an unknown or repeated name is a mistake" {
  expect mistake_after((edit texts) => texts.add_language("English"))
    == `the language "English" is given twice`
  expect mistake_after((edit texts) => texts.declare("play")) == `the message "play" is given twice`
  expect mistake_after((edit texts) => texts.add_message("Velmic", "play", []))
    == `Velmic: play: the message "play" is given twice`
  expect mistake_after((edit texts) => texts.add_message("Velmic", "paly", []))
    == `Velmic: paly: there's no message "paly"`
  expect mistake_after((edit texts) => texts.add_message("orcish", "play", []))
    == `orcish: play: there's no language "orcish"`
}

test "a language lists each case and gender once" {
  expect mistake_after((edit texts) => texts.add_language("Saelic", cases: ["of", "of"]))
    == `Saelic: the case "of" is given twice`
  expect mistake_after((edit texts) => texts.add_language("Saelic", genders: ["sun", "sun"]))
    == `Saelic: the gender "sun" is given twice`
}
