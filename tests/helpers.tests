import parley { Argument, Catalog, Report }
import parley/source { Source }

pub fn load(texts: Source) -> Catalog { Catalog.load(texts.compile()) }

pub data Said { text: Text, report: Report }

pub fn say(
  catalog: Catalog,
  language: Str,
  message: Str,
  arguments: [Argument] = [],
  room: Size = 200,
) -> Said {
  var buffer = List.filled(room, u8(0))
  report =
    catalog.format(catalog.language(language), catalog.message(message), arguments, edit buffer)
  Said { text: buffer[..report.written].utf8() else panic("the text isn't UTF-8"), report }
}

pub fn mistake_in(texts: Source) -> Text {
  _ = texts.compile() catch mistake { return "{mistake}" }
  "no mistake"
}
