// What a vocabulary's rules are about, and how to say one relation with another.

import ./node { Label }
import ./order { Order }
import ./term { Term }

// A symmetric relation has no arity, since it's the same one at any width.
pub data Relation { name: Text, arity: Size? }

// Returns a fact's relation. As in a situation, it takes two arguments to be symmetric.
pub fn Relation.of(term: Term) -> Relation? {
  match term {
    :symmetric(name, arguments) if arguments.size >= 2 => Relation { name, arity: none }
    :relation(name, arguments) | :symmetric(name, arguments) => {
      Relation { name, arity: arguments.size }
    }
    :thing(_) | :quantity(_, _) | :unknown_thing(_) | :unknown_quantity(_, _) => none
  }
}

// Returns the relation of a node that has this many arguments, if it's a fact.
pub fn Relation.labeled(label: Label, size: Size) -> Relation? {
  match label {
    :relation(name) => Relation { name, arity: size }
    :symmetric(name) => Relation { name, arity: none }
    :thing(_) | :measure(_) | :quantity => none
  }
}

// Another way to say some relation: the one to use instead, and where its arguments come from. A
// symmetric one's order is empty, and its arguments stay as they are.
pub data Synonym { relation: Relation, order: Order }

pub fn Synonym.itself(relation: Relation) -> Synonym {
  Synonym { relation, order: Order.same(relation.arity else 0) }
}

// Follows this with a synonym of its own relation.
pub fn Synonym.then(self, next: Synonym) -> Synonym {
  Synonym { relation: next.relation, order: @order.then(next.order) }
}

// Returns the way back to the relation that this is a synonym of.
pub fn Synonym.back_to(self, relation: Relation) -> Synonym {
  Synonym { relation, order: @order.inverse() }
}

// Says a fact with this relation. What's inside its arguments isn't changed.
pub fn Synonym.reword(self, take fact: Term) -> Term {
  claim result == @reworded(old fact)

  match take fact {
    :relation(_, terms) | :symmetric(_, terms) => if @relation.arity is none {
      :symmetric(@relation.name, terms)
    } else {
      :relation(@relation.name, @order.apply(terms))
    }
    else => panic("only a fact has a relation")
  }
}

pub spec fn Synonym.reworded(self, fact: Term) -> Term {
  match fact {
    :relation(_, terms) | :symmetric(_, terms) => if @relation.arity is none {
      :symmetric(@relation.name, terms)
    } else {
      :relation(@relation.name, @order.arranged(terms))
    }
    else => fact
  }
}
