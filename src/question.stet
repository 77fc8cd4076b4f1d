// What a sweep is meant to count. Only claims use this.
import ./arithmetic { Arithmetic }
import ./difference { Kind, differs }
import ./formula { Inputs, Rewrite }

// For how many inputs do these formulas differ in this way?
pub spec data Question { rewrite: Rewrite, arithmetic: Arithmetic, kind: Kind }

pub spec fn Question.holds_at(self, inputs: Inputs) -> Bool {
  differs(@rewrite, @arithmetic, @kind, inputs[0], inputs[1], inputs[2])
}

// The answer takes each of the format's bit patterns once, for each input that the formulas have.
pub spec fn Question.count(self) -> Int { @in_box(0, @choices(0), 0, @choices(1), 0, @choices(2)) }

pub spec fn Question.choices(self, input: Int) -> Int {
  if input < @rewrite.input_names.size { 1 << @arithmetic.format.width() } else { 1 }
}

pub spec fn Question.in_box(
  self,
  x: Int,
  x_end: Int,
  y: Int,
  y_end: Int,
  z: Int,
  z_end: Int,
) -> Int {
  decreases y_end - y

  if y_end <= y { return 0 }
  @in_box(x, x_end, y, y_end - 1, z, z_end) + @in_sheet(x, x_end, y_end - 1, z, z_end)
}

pub spec fn Question.in_sheet(self, x: Int, x_end: Int, y: Int, z: Int, z_end: Int) -> Int {
  decreases z_end - z

  if z_end <= z { return 0 }
  @in_sheet(x, x_end, y, z, z_end - 1) + @in_line(x, x_end, y, z_end - 1)
}

pub spec fn Question.in_line(self, x: Int, x_end: Int, y: Int, z: Int) -> Int {
  decreases x_end - x

  if x_end <= x { return 0 }
  @in_line(x, x_end - 1, y, z) + Int(differs(@rewrite, @arithmetic, @kind, x_end - 1, y, z))
}
