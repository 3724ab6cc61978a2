// The nested facts that callers write and read, and how they're printed.

pub type Term =
  // An object, such as `beaker`. It can stand for any thing in another situation.
  | thing(Text)
  // A statement, such as `flow(beaker, vial)`. Its arguments may be other statements.
  | relation(Text, List<Term>)
  // A statement whose arguments have no order, such as `touch(beaker & pipe)`.
  | symmetric(Text, List<Term>)
  // A value, such as `pressure[beaker]`. It can stand for a quantity with another name.
  | quantity(Text, List<Term>)
  // Only conjectures have these two. `?pipe` and `?depth[coffee]` mean "whatever plays the part
  // that pipe, or depth, plays in the base".
  | unknown_thing(Text)
  | unknown_quantity(Text, List<Term>)

pub Term is Shown {
  fn text(self) -> Text {
    var out = ""
    write_term(edit out, self)
    out
  }
}

internal fn Term.arguments(self) -> [Term] {
  match self {
    :thing(_) | :unknown_thing(_) => []
    :relation(_, terms) | :symmetric(_, terms) => terms
    :quantity(_, terms) | :unknown_quantity(_, terms) => terms
  }
}

internal fn Term.with_arguments(self, take terms: List<Term>) -> Term {
  match self {
    :thing(_) | :unknown_thing(_) => self
    :relation(name, _) => :relation(name, terms)
    :symmetric(name, _) => :symmetric(name, terms)
    :quantity(name, _) => :quantity(name, terms)
    :unknown_quantity(name, _) => :unknown_quantity(name, terms)
  }
}

// Whether a term is this one, or is somewhere inside it.
internal spec fn Term.contains(self, inner: Term) -> Bool {
  if self == inner { return true }
  match self {
    :thing(_) | :unknown_thing(_) => false
    :relation(_, terms)
        | :symmetric(_, terms)
        | :quantity(_, terms)
        | :unknown_quantity(_, terms) => {
      any term in terms { term.contains(inner) }
    }
  }
}

// Some editors begin each file with this invisible character.
pub const byte_order_mark = "\u{feff}"

// Whether a name that isn't in quotes can have this character.
pub fn is_name_char(c: Char) -> Bool {
  is_punctuation = c is '(' | ')' | '[' | ']' | ',' | '&' | '#' | '?' | '"'
  not (is_punctuation or c.is_space() or c.is_unsafe_to_print())
}

fn write_term(edit out: Text, term: Term) {
  if term is :unknown_thing(_) | :unknown_quantity(_, _) { out.add("?") }
  match term {
    :thing(name) | :unknown_thing(name) => write_name(edit out, name)
    :relation(name, arguments) => write_call(edit out, name, "(", arguments, ", ", ")")
    :symmetric(name, arguments) => write_call(edit out, name, "(", arguments, " & ", ")")
    :quantity(name, arguments) | :unknown_quantity(name, arguments) => {
      write_call(edit out, name, "[", arguments, ", ", "]")
    }
  }
}

fn write_call(edit out: Text, name: Str, open: Str, arguments: [Term], separator: Str, close: Str) {
  write_name(edit out, name)
  out.add(open)
  for at, argument in arguments {
    if at > 0 { out.add(separator) }
    write_term(edit out, argument)
  }

  out.add(close)
}

fn write_name(edit out: Text, name: Str) {
  is_plain = name.chars.all(is_name_char) and not name.contains(byte_order_mark)
  if is_plain and not name.is_empty() { return out.add(name) }
  out.add(`"` + name.replace(`\`, `\\`).replace(`"`, `\"`) + `"`)
}
