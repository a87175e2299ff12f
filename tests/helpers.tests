// Short ways to write rational flats in tests.
import subspaces { Coordinates, Equation, Flat, coordinates }

pub const xy: List<Text> = ["x", "y"]
pub const xyz: List<Text> = ["x", "y", "z"]

pub fn flat(variables: [Text], equations: Str) -> Flat {
  Flat.solve(variables, Equation.parse_list(equations)).flat
}

pub fn at(x: Int, y: Int, z: Int) -> Coordinates { coordinates([("x", x), ("y", y), ("z", z)]) }
