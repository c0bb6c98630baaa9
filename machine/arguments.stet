// Checks a call's arguments against its message's declaration.
//
// All of them are checked, used or not, so that a mistake can't hide until some other language or
// count needs the argument.

part of parley

// The arguments are of the kinds that the message declares, their ids are this catalog's, and each
// decimal has 0 to 9 places.
spec fn Catalog.accepts(self, message: Size, arguments: [Argument]) -> Bool {
  kinds = @block.string(:signatures, message) catch _ { return false }
  kinds == arguments.map(kind_of) and every argument in arguments { @allows(argument) }
}

spec fn kind_of(argument: Argument) -> u8 {
  u8(Int(match argument {
    :count(_) => ParameterKind.count
    :text(_) => ParameterKind.text
    :item(_) => ParameterKind.item
    :person(_, _) => ParameterKind.person
    :decimal(_, _) => ParameterKind.decimal
  }))
}

spec fn Catalog.allows(self, argument: Argument) -> Bool {
  match argument {
    :item(item) => item.id.checksum == @block.checksum
    :person(_, some(gender)) => gender.id.checksum == @block.checksum
    :decimal(_, places) => 0 <= places <= 9
    :person(_, none) | :count(_) | :text(_) => true
  }
}

spec fn has_no_decimal(arguments: [Argument]) -> Bool {
  every argument in arguments { argument is not :decimal(_, _) }
}

spec fn last_count(arguments: [Argument]) -> Int {
  claim Int.min_value() <= result <= Int.max_value()

  last = arguments.last() else return 1
  if last is :count(count) { count } else { last_count(arguments[..arguments.size - 1]) }
}

// What running a message needs to know of its arguments. `last_count` is 1 if none is a count.
data CheckedArguments { last_count: Int, has_decimal: Bool }

// The signature is only a shortcut. Without a match, the arguments are checked one at a time.
inline fn Catalog.check_arguments(
  self,
  message: Size,
  signature: Signature,
  arguments: [Argument],
) -> CheckedArguments fails FormatError {
  proof signature_decides(self, message, signature, arguments)
  var count = 1
  if @signature_given(arguments, edit count) == signature {
    return CheckedArguments { last_count: count, has_decimal: false }
  }

  CheckedArguments {
    last_count: @check_each_argument(message, arguments),
    has_decimal: arguments.any(argument => argument is :decimal(_, _)),
  }
}

// The kinds of a message's parameters, which its id carries so that a call needn't look them up.
// It's a 1 and then a digit in base 4 for each. A message has `no_signature` if those wouldn't fit,
// or one is a decimal.
type Signature = u64

// A decimal is left out, so a call that matches a signature is also known to have none.
const kinds_with_digits: [ParameterKind; 4] = [:count, :text, :item, :person]

const max_signature_size = 31
const no_signature: Signature = 0
const empty_signature: Signature = 1

// No message has this one.
const wrong_signature: Signature = 2

spec fn signature_for(kinds: [u8]) -> Int {
  claim if kinds.is_empty() { result == 1 } else { result >= 4 }

  last = kinds.last() else return 1
  4 * signature_for(kinds[..kinds.size - 1]) + last
}

// An id that carries this signature is right for the message.
spec fn Catalog.signs(self, message: Size, signature: Signature) -> Bool {
  if signature == no_signature { return true }
  kinds = @block.string(:signatures, message) catch _ { return false }
  @block.version != 1 and signature == signature_for(kinds) and every kind in kinds { kind < 4 }
}

fn with_kind(signature: Signature, kind: ParameterKind) -> Signature {
  signature *% 4 +% u64(Int(kind))
}

fn signature_of(kinds: [u8]) -> Signature {
  claim result == no_signature
    or (result == signature_for(kinds) and every kind in kinds { kind < 4 })

  if kinds.size > max_signature_size { return no_signature }
  var signature = empty_signature
  for done, kind in kinds {
    invariant signature == signature_for(kinds[..done]), signature < 2 << (2 * done)

    digit = kinds_with_digits.get(kind) else return no_signature
    signature = with_kind(signature, digit)
  }

  signature
}

// Returns the arguments' signature, or `wrong_signature` if that doesn't describe them. Sets
// `count` to the last count among them, if there is one.
inline fn Catalog.signature_given(self, arguments: [Argument], edit count: Int) -> Signature {
  claim result != no_signature
  claim result == wrong_signature or result == signature_for(arguments.map(kind_of))
  claim result == wrong_signature or every argument in arguments { @allows(argument) }
  claim result == wrong_signature or has_no_decimal(arguments)
  claim result == wrong_signature or old count != 1 or count == last_count(arguments)

  if arguments.size > max_signature_size { return wrong_signature }
  var given = empty_signature
  for done, argument in arguments {
    invariant given == signature_for(arguments[..done].map(kind_of)), given < 2 << (2 * done)

    match argument {
      :count(number) => {
        count = number
        given = with_kind(given, :count)
      }
      :item(item) if @owns(item.id) => given = with_kind(given, :item)
      :person(_, gender) if @owns_gender(gender) => given = with_kind(given, :person)
      :text(_) => given = with_kind(given, :text)
      :item(_) | :person(_, _) | :decimal(_, _) => return wrong_signature
    }
  }

  given
}

// Fails at the first that's wrong, or returns the last count among them.
fn Catalog.check_each_argument(self, message: Size, arguments: [Argument]) -> Int
    fails FormatError {
  claim succeeds == @accepts(message, arguments)
  claim if succeeds { result == last_count(arguments) }

  kinds = @block.string(:signatures, message) catch _ { fail :damaged }
  var count = 1
  for index, argument in arguments {
    invariant index <= kinds.size and every at in 0..index { kinds[at] == kind_of(arguments[at]) }

    kind: ParameterKind = match argument {
      :count(_) => :count
      :text(_) => :text
      :item(item) if @owns(item.id) => :item
      :person(_, gender) if @owns_gender(gender) => :person
      :item(_) | :person(_, _) => fail :foreign_id
      :decimal(_, places) if Places.of(places) is not none => :decimal
      :decimal(_, _) => fail :wrong_argument(index)
    }

    if kinds.get(index) != u8(Int(kind)) { fail :wrong_argument(index) }
    if argument is :count(number) { count = number }
  }

  if arguments.size < kinds.size { fail :wrong_argument(arguments.size) }
  count
}

inline fn Catalog.owns_gender(self, gender: GenderId?) -> Bool {
  if gender is some(known) { @owns(known.id) } else { true }
}
