// A row of boxes with free widths and fixed gaps, for the scripts to time.
import subspaces { Constraint, Equation, Flat, System }
import ./answers { confirm }

// Elimination follows the order of the names, so a row is tried with several ways of naming.
pub type Naming = box_first | part_first | padded | backward | scattered

pub data Row { naming: Naming, count: Size }

pub fn Row.name(self, part: Str, box: Int) -> Text {
  match @naming {
    :box_first => "box{box}.{part}"
    :part_first => "{part}{box}"
    :padded => "{part}{box.zero_pad(4)}"
    :backward => "box{(@count - box).zero_pad(4)}.{part}"
    :scattered => "{part}{box * 77 % @count}"
  }
}

pub fn Row.parts(self, box: Int) -> List<Text> {
  ["center", "left", "right", "width"].map(part => @name(part, box))
}

pub fn Row.gap_before(self, box: Int, size: Int) -> Equation {
  Equation.parse("{@name("left", box)} = {@name("right", box - 1)} + {size}")
}

pub fn Row.constraints(self, box: Int) -> List<Constraint> {
  [center, left, right, width] = @parts(box) else panic("a box has four variables")
  var rules: List<(Text, Equation)> = [
    ("width {box}", Equation.parse("{width} = {right} - {left}")),
    ("center {box}", Equation.parse("{center} = {left}/2 + {right}/2")),
  ]

  if box > 0 { rules.push(("gap {box}", @gap_before(box, 10))) }
  rules.map(((label, equation)) => Constraint { label, equation })
}

pub fn Row.variables(self) -> List<Text> { List.filled_by(@count, box => @parts(box)).join([]) }

pub fn Row.all_constraints(self) -> List<Constraint> {
  List.filled_by(@count, box => @constraints(box)).join([])
}

pub fn Row.solved(self) -> Flat {
  Flat.solve(@variables(), @all_constraints().map(constraint => constraint.equation)).flat
}

// Builds the row's system, giving each box's variables just before its constraints.
pub fn Row.built_box_by_box(self) -> System {
  var system = System([])
  for box in 0..@count {
    system.add_variables(@parts(box))
    add_new(edit system, @constraints(box))
  }

  system
}

// Adds the constraints, and panics unless each one is new.
pub fn add_new(edit system: System, constraints: [Constraint]) {
  for each in constraints { confirm(system.add(each.label, each.equation) is :new) }
}
