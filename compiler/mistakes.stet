// What the compiler refuses, in words for a translator.

pub type NameKind = language | message | parameter | form

pub type Problem =
  | unknown(NameKind, Text)
  | repeated(NameKind, Text)
  | not_a_count(Text)
  | circular_fallback

// `language` and `name` say where the problem is, as far as they apply.
pub data Mistake { language: Text? = none, name: Text? = none, problem: Problem }

pub Problem is Shown {
  fn text(self) -> Text {
    match self {
      :unknown(kind, name) => "there's no {kind.name} \"{name}\""
      :repeated(kind, name) => "the {kind.name} \"{name}\" is given twice"
      :not_a_count(name) => "the parameter \"{name}\" isn't a count"
      :circular_fallback => "its fallbacks go round in a circle"
    }
  }
}

pub Mistake is Shown {
  fn text(self) -> Text {
    var place = ""
    if @language is some(language) { place.add("{language}: ") }
    if @name is some(name) { place.add("{name}: ") }
    "{place}{@problem}"
  }
}
