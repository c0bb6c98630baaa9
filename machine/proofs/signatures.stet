// Shows that comparing two signatures is as good as checking each argument.

part of parley

proof fn signatures_differ(first: [u8], second: [u8]) {
  require every kind in first { kind < 4 }, every kind in second { kind < 4 }
  claim if signature_for(first) == signature_for(second) { first == second }

  if first.size > 0 and second.size > 0 {
    signatures_differ(first[..first.size - 1], second[..second.size - 1])
  }
}

proof fn signature_decides(
  catalog: Catalog,
  message: Size,
  signature: Signature,
  arguments: [Argument],
) {
  claim if catalog.signs(message, signature)
      and signature == signature_for(arguments.map(kind_of))
      and has_no_decimal(arguments)
      and every argument in arguments { catalog.allows(argument) } {
    catalog.accepts(message, arguments) and catalog.block.version != 1
  }

  if catalog.signs(message, signature) and signature != no_signature and has_no_decimal(arguments) {
    signatures_differ(catalog.block.string(:signatures, message), arguments.map(kind_of))
  }
}
