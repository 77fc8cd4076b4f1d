// The parts of the formulas that C would work out in integers. Here every number is a float.
import big { Integer }
import ./formula { Rewrite }
import ./numeral

// Says whether either formula divides an integer by an integer, or negates an integer that's zero.
pub fn need_a_note(rewrite: Rewrite) -> Bool {
  var last_reader = List.filled(rewrite.steps.size, 0)
  for position, step in rewrite.steps {
    :apply(_, operands) = step else continue
    for operand in operands { last_reader[operand] = position }
  }

  // Each step's exact value, if it's an integer.
  var values = List<Integer?>()
  for position, step in rewrite.steps {
    values.push(match step {
      :input(_) => none
      :constant(text, _) => numeral.parse_integer(text)
      :apply(operation, [a, b, _]) => match (operation, values[a], values[b]) {
        (:divide, some(_), some(_)) => return true
        (:negate, some(m), _) => if m.is_zero() { return true } else { m.neg() }
        (:add, some(m), some(n)) => m.add(n)
        (:subtract, some(m), some(n)) => m.sub(n)
        (:multiply, some(m), some(n)) => m.mul(n)
        else => none
      }
    })

    // Keeping all of a long product's steps would take hundreds of megabytes.
    :apply(_, operands) = step else continue
    for operand in operands {
      if last_reader[operand] == position { values[operand] = none }
    }
  }

  false
}
