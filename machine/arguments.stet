// Checks a call's arguments against its message's declaration.
//
// All of them are checked, used or not, so that a mistake can't hide until some other language or
// count needs the argument.

part of parley

// The kinds of a message's parameters, which its id carries so that a call needn't look them up.
// It's a 1 and then a digit in base 4 for each, or else `long_signature`, for which each call
// takes the slow way, if those wouldn't fit or the block is old.
type Signature = u64

const max_short_signature_size = 31
const long_signature: Signature = 0
const empty_signature: Signature = 1

// No message has this one.
const wrong_signature: Signature = 2

fn with_kind(signature: Signature, kind: ParameterKind) -> Signature {
  (signature <<% 2) | u64(Int(kind))
}

fn signature_of(kinds: [u8]) -> Signature {
  if kinds.size > max_short_signature_size { return long_signature }
  var signature = empty_signature
  for kind in kinds {
    signature = with_kind(signature, ParameterKind.all.get(kind) else return long_signature)
  }

  signature
}

// Returns the arguments' signature, or `wrong_signature` if that doesn't describe them, and the
// last count among them.
inline fn Catalog.survey(self, arguments: [Argument]) -> (Signature, Int) {
  var given = empty_signature, last_count = 1
  for argument in arguments {
    if argument is :count(count) { last_count = count }
    given = with_kind(given, @kind_of(argument) else return (wrong_signature, last_count))
  }

  (if arguments.size > max_short_signature_size { wrong_signature } else { given }, last_count)
}

fn Catalog.check_arguments(self, message: MessageId, arguments: [Argument]) fails FormatError {
  kinds = @block.string(:signatures, message.id.index) catch _ { fail :damaged }
  for index, argument in arguments {
    kind = @kind_of(argument) else fail :foreign_id
    if kinds.get(index) != u8(Int(kind)) { fail :wrong_argument(index) }
  }

  if arguments.size < kinds.size { fail :wrong_argument(arguments.size) }
}

// Returns none if the argument has an id from another catalog.
inline fn Catalog.kind_of(self, argument: Argument) -> ParameterKind? {
  match argument {
    :count(_) => :count
    :text(_) => :text
    :item(item) => if @owns(item.id) { :item } else { none }
    :person(_, some(gender)) if not @owns(gender.id) => none
    :person(_, _) => :person
  }
}
