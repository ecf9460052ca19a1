// Follows the kinds on an expression's stack, which `kind` and `evaluate` are both proved to match.
part of expressions

// The kinds on the stack after the first `count` terms.
spec fn stack_after(terms: [Term], count: Int, kinds: Kinds) -> [Kind]? {
  require 0 <= count <= terms.size

  if count == 0 { return some([]) }
  stack = try stack_after(terms, count - 1, kinds)
  match terms[count - 1] {
    :constant(value) => stack + [value.kind()]
    :load(name) => stack + [try kinds.of.get(name)]
    :add | :subtract | :multiply | :divide => after_arithmetic(stack, 2)
    :negate | :divide_by(_) => after_arithmetic(stack, 1)
    :join(parts) => if parts <= stack.size {
      stack[..stack.size - parts] + [Kind.text]
    } else {
      none
    }
  }
}

spec fn after_arithmetic(stack: [Kind], operands: Size) -> [Kind]? {
  rest = stack.size - operands
  if rest < 0 or any at in rest..stack.size { stack[at] is :text } { return none }
  stack[..rest] + [Kind.number]
}

spec fn have_kinds(values: [Value], kinds: [Kind]) -> Bool {
  values.size == kinds.size and every at, value in values { value.kind() == kinds[at] }
}

proof fn earlier_terms_fit(terms: [Term], earlier: Int, count: Int, kinds: Kinds) {
  require 0 <= earlier <= count <= terms.size, stack_after(terms, count, kinds) is not none
  claim stack_after(terms, earlier, kinds) is not none
}
