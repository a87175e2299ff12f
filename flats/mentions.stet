// An index from a system's variables to the constraints that mention them.
import ../algebra/expression { Equation }
import ../algebra/reason { Constraint }
import ../fields/field { Field }
import ../linear/indexes { is_rising, no_such_column }
import ./variables { Variables }

// For each variable's column, the positions of some constraints, in order.
pub type Mentions { pub readonly lists: List<List<Size>> }
  claim every list in @lists { is_rising(list) }

Mentions is Equal

pub spec fn has_variable<F: Field>(equation: Equation<F>, name: Text) -> Bool {
  opaque
  any term in equation.difference.terms { term.variable == name }
}

// Says that each variable lists just the constraints that mention it.
pub spec fn Mentions.is_index_of<F: Field>(
  self,
  names: [Text],
  constraints: [Constraint<F>],
) -> Bool {
  @lists.size == names.size and every column in 0..names.size {
    every at: Size {
      @lists[column].has(at)
        == (at < constraints.size and has_variable(constraints[at].equation, names[column]))
    }
  }
}

pub proof fn index_is_unique<F: Field>(
  a: Mentions,
  b: Mentions,
  names: [Text],
  constraints: [Constraint<F>],
) {
  require a.is_index_of(names, constraints), b.is_index_of(names, constraints)
  claim identical(a, b)

  prove every column in 0..names.size { identical(a.lists[column], b.lists[column]) } by {
    same_members_sorted(a.lists[column], b.lists[column], (first, second) => first < second)
  }
}

// Returns the index of no constraints.
pub fn Mentions.new(variable_count: Size) -> Mentions {
  Mentions { lists: List.filled(variable_count, List<Size>()) }
}

pub fn Mentions.of(self, column: Size) -> [Size] { @lists.get(column) else no_such_column() }

// Lists a position under each of the equation's variables.
pub fn Mentions.record<F: Field>(
  edit self,
  scope: Variables,
  position: Size,
  equation: Equation<F>,
) {
  proved require @lists.size == scope.names.size
  claim @lists.size == old @lists.size and every column in 0..@lists.size {
    every at: Size {
      @lists[column].has(at)
        == ((old @lists)[column].has(at)
          or (at == position and has_variable(equation, scope.names[column])))
    }
  }

  for done, term in equation.difference.terms {
    invariant @lists.size == old @lists.size and every column in 0..@lists.size {
      every at: Size {
        @lists[column].has(at)
          == ((old @lists)[column].has(at)
            or (at == position and any each in equation.difference.terms[..done] {
              each.variable == scope.names[column]
            }))
      }
    }

    column = scope.find(term.variable) else no_such_column()
    if column >= @lists.size { no_such_column() }
    insert_in_order(edit @lists[column], position)
  }
}

fn insert_in_order(edit list: List<Size>, position: Size) {
  proved require is_rising(list)
  claim is_rising(list)
  claim every at: Size { list.has(at) == ((old list).has(at) or at == position) }

  place = list.partition_point(each => each < position)
  if list.get(place) != position { list.insert(place, position) }
}

// Lists a position under no variable.
pub fn Mentions.erase(edit self, position: Size) {
  claim @lists.size == old @lists.size and every column in 0..@lists.size {
    every at: Size {
      @lists[column].has(at) == ((old @lists)[column].has(at) and at != position)
    }
  }

  for edit list in @lists { list.retain(at => at != position) }
}

// Erases a position, and moves the later ones down.
pub fn Mentions.remove(edit self, position: Size) {
  claim @lists.size == old @lists.size and every column in 0..@lists.size {
    is_closed_up(@lists[column], (old @lists)[column], position)
  }

  for edit list in @lists { close_up(edit list, position) }
}

pub spec fn is_closed_up(after: [Size], before: [Size], position: Size) -> Bool {
  every at: Size {
    after.has(at) == any each in before {
      each == if at < position { at } else { at + 1 }
    }
  }
}

// Removing a position gives the index of the list without that constraint.
pub proof fn removal_keeps_index<F: Field>(
  after: Mentions,
  before: Mentions,
  names: [Text],
  constraints: [Constraint<F>],
  position: Size,
) {
  require before.is_index_of(names, constraints), position < constraints.size <= Size.max_items()
  require after.lists.size == before.lists.size and every column in 0..after.lists.size {
    is_closed_up(after.lists[column], before.lists[column], position)
  }

  claim after.is_index_of(names, constraints.without(position))

  // Each position is listed just where the one that it came from was.
  rest = constraints.without(position)
  prove every column in 0..names.size {
    every at: Size {
      after.lists[column].has(at)
        == (at < rest.size and has_variable(rest[at].equation, names[column]))
    }
  } by {
    // Without this, a program that has its own field may fail to prove it.
    if at < rest.size {
      source = if at < position { at } else { Size(at + 1) }
      closing_moves_down(after.lists[column], before.lists[column], position, at, source)
      prove before.lists[column].has(source)
        == has_variable(constraints[source].equation, names[column])
      prove identical(rest[at], constraints[source])
    }
  }
}

proof fn closing_moves_down(after: [Size], before: [Size], position: Size, at: Size, source: Size) {
  require is_closed_up(after, before, position), source == if at < position { at } else { at + 1 }
  claim after.has(at) == before.has(source)
}

fn close_up(edit list: List<Size>, position: Size) {
  proved require is_rising(list)
  claim is_rising(list) and is_closed_up(list, old list, position)

  list.retain(at => at != position)
  for edit at in list {
    if at > position { at -= 1 }
  }
}

// Moves the lists to the columns of a wider scope. A new variable has an empty one.
pub fn Mentions.widened(take self, scope: Variables, wider: Variables) -> Mentions {
  proved require @lists.size == scope.names.size
  claim result.lists.size == wider.names.size and every column in 0..wider.names.size {
    if scope.names.find(wider.names[column]) is some(own) {
      result.lists[column] == (old @lists)[own]
    } else {
      result.lists[column].is_empty()
    }
  }

  columns = scope.columns_in(wider)
  var lists = List.filled(wider.names.size, List<Size>())
  for own, list in take @lists {
    invariant every column in 0..lists.size {
      lists[column].is_empty() or columns[..own].has(column)
    }

    invariant every done in 0..own { lists[columns[done]] == (old @lists)[done] }

    (lists.get(columns.get(own) else no_such_column()) else no_such_column()) = list
  }

  Mentions { lists }
}
