// Checks a call's arguments against its message's declaration.
//
// All of them are checked, used or not, so that a mistake can't hide until some other language or
// count needs the argument.

part of parley

// The kinds of a message's parameters, which its id carries so that a call needn't look them up.
// It's a 1 and then a digit in base 4 for each, or else `long_signature`, for which each call
// takes the slow way, if those wouldn't fit or the block is old.
type Signature = u64

const max_short_signature_size = 31
const long_signature: Signature = 0
const empty_signature: Signature = 1

// No message has this one.
const wrong_signature: Signature = 2

fn with_kind(signature: Signature, kind: ParameterKind) -> Signature {
  signature *% 4 +% u64(Int(kind))
}

fn signature_of(kinds: [u8]) -> Signature {
  if kinds.size > max_short_signature_size { return long_signature }
  var signature = empty_signature
  for kind in kinds {
    signature = with_kind(signature, ParameterKind.all.get(kind) else return long_signature)
  }

  signature
}

// Returns the arguments' signature, or `wrong_signature` if that doesn't describe them. Sets
// `last_count` to the last count among them, if there is one.
inline fn Catalog.signature_given(self, arguments: [Argument], edit last_count: Int) -> Signature {
  if arguments.size > max_short_signature_size { return wrong_signature }
  var given = empty_signature
  for argument in arguments {
    match argument {
      :count(count) => {
        last_count = count
        given = with_kind(given, :count)
      }
      :item(item) if @owns(item.id) => given = with_kind(given, :item)
      :person(_, gender) if @owns_gender(gender) => given = with_kind(given, :person)
      :text(_) => given = with_kind(given, :text)
      :item(_) | :person(_, _) => return wrong_signature
    }
  }

  given
}

// Fails at the first that's wrong, or returns the last count among them.
fn Catalog.check_arguments(self, message: Size, arguments: [Argument]) -> Int fails FormatError {
  kinds = @block.string(:signatures, message) catch _ { fail :damaged }
  var last_count = 1
  for index, argument in arguments {
    kind: ParameterKind = match argument {
      :count(_) => :count
      :text(_) => :text
      :item(item) if @owns(item.id) => :item
      :person(_, gender) if @owns_gender(gender) => :person
      :item(_) | :person(_, _) => fail :foreign_id
    }

    if kinds.get(index) != u8(Int(kind)) { fail :wrong_argument(index) }
    if argument is :count(count) { last_count = count }
  }

  if arguments.size < kinds.size { fail :wrong_argument(arguments.size) }
  last_count
}

inline fn Catalog.owns_gender(self, gender: GenderId?) -> Bool {
  if gender is some(known) { @owns(known.id) } else { true }
}
