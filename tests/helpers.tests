// Short ways to write rational flats, and to look at reasons and refusals, in tests.
import subspaces { Coordinates, Equation, Flat, System, VariableError, coordinates }

pub const xy: List<Text> = ["x", "y"]
pub const xyz: List<Text> = ["x", "y", "z"]

pub fn flat(variables: [Text], equations: Str) -> Flat {
  Flat.solve(variables, Equation.parse_list(equations)).flat
}

pub fn at(x: Int, y: Int, z: Int) -> Coordinates { coordinates([("x", x), ("y", y), ("z", z)]) }

pub fn why(system: System, equation: Str) -> Text? { "{try system.why(Equation.parse(equation))}" }

pub fn refusal_of<T>(call: fn() -> T fails VariableError) -> VariableError? {
  _ = call() catch error { return error }
  none
}
