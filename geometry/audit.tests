import ./formulas { Formula, Term }

fn at(distance: Int, left: i32) -> List<Sample> { [Sample { distance, left, right: 0 }] }

test "errors that add up over three blocks are refused, and the audit can go on" {
  terms: List<Term> = [
    Term { rail: :left, offset: -2, weight: -1 },
    Term { rail: :left, offset: 0, weight: 1 },
  ]
  rise = Formula { name: "rise", terms, tolerance: 3 }
  var audit = Audit.new(Profile { height_tolerance: 2, formulas: [rise] })
  expect audit.admit(at(0, 0), at(0, -2))
  expect audit.admit(at(1, 0), at(1, 0))
  expect not audit.admit(at(2, 0), at(2, 2))
  expect audit.admit(at(2, 0), at(2, 1))
  expect audit.measured == at(1, 0) + at(2, 0) and audit.decoded == at(1, 0) + at(2, 1)
}
