import ./fit { Response }

// Responses to a heater of 1 W.
const nothing: Response = [3, -2, 0]
const on_l1: Response = [1000, -500, -500]
const backward_on_l1: Response = [-1000, 500, 500]
const on_l2: Response = [-500, 1000, -500]
const between: Response = [866, -866, 0]
const large_shift: Response = [300, 0, 0]  // As reactive power, this is 16.7 degrees on L1.
const weak: Response = [500, -250, -250]

const l1 = Match { phase: :l1, is_backward: false }

// Each circuit's response is the same in every round.
fn steady(socket: Socket, responses: [Response], reactive: Response = nothing) -> Evidence {
  trials =
    responses.map(real => Trial { real: List.filled(3, real), reactive: List.filled(3, reactive) })
  Evidence { socket, trials }
}

fn main_clamp(responses: [Response]) -> Role { role_of(steady(5, responses), 1) }
fn circuit_clamp(responses: [Response]) -> Role { role_of(steady(6, responses), 1) }

test "a circuit's clamp has to fit clearly on that circuit, and be quiet on the others" {
  expect circuit_clamp([nothing, on_l1, nothing])
    == :assigned(:circuit(1), l1, Grade { reading: 100 })
  expect circuit_clamp([nothing, between]) == :unassigned(:unclear(:l1, :l2))
  expect circuit_clamp([weak, nothing]) == :unassigned(:wrong_size(50))
  expect circuit_clamp([on_l1, nothing, each(on_l1, weak)]) == :unassigned(:several_circuits)
  expect circuit_clamp([nothing]) == :unassigned(:no_response)
  expect circuit_clamp([]) == :unassigned(:no_response)
}

test "a main clamp needs most of its responses to be clear, and those to agree" {
  expect main_clamp([on_l1, nothing, nothing]) == :assigned(:main(:l1), l1, Grade { reading: 100 })
  expect main_clamp([between, on_l1, on_l1]) == :assigned(:main(:l1), l1, Grade { reading: 100 })
  expect main_clamp([on_l1, weak]) == :unassigned(:wrong_size(50))
  expect main_clamp([on_l1, on_l1, each(on_l2, backward_on_l1)]) == :unassigned(:inconsistent)
  expect main_clamp([nothing]) == :unassigned(:no_response)
}

test "of two clamps on one wire that read the same, the first is used" {
  findings = assign([3, 4, 6, 9].map(socket => steady(socket, [on_l1])), 1)
  expect findings.map(finding => finding.role) == [
    :assigned(:main(:l1), l1, Grade { reading: 100 }),
    :unassigned(:same_wire_as(3)),
    :assigned(:circuit(0), l1, Grade { reading: 100 }),
    :unassigned(:same_wire_as(6)),
  ]
}

// A clamp on L1 that shows this many thousandths of the heater's power.
fn showing(socket: Socket, real: Int) -> Evidence { steady(socket, [[real, 0, 0]]) }

test "the clamp nearest to 100% has the wire, or the lower of two, and all the rest name it" {
  (first, sign) = (each(3, 6), each(1, -1))
  (shown, used) = each(
    ([800, 900, 1000], 2),
    ([900, 1050, 800], 1),
    ([1100, 900, 1100], 1),
    ([1101, 896, 904], 1),  // A reading is in whole percent.
  )

  findings = assign(List.filled_by(3, at => showing(first + at, sign * shown[at])), 1)
  for at, finding in findings {
    if at == used {
      expect finding.role is :assigned(_, _, _)
    } else {
      expect finding.role == :unassigned(:same_wire_as(first + used))
    }
  }
}

test "a shift is the reason only if a clamp fits, and it then takes no wire from another" {
  socket = each(3, 6)
  expect role_of(steady(socket, [weak], large_shift), 1) == :unassigned(:wrong_size(50))
  findings = assign([steady(socket, [on_l1], large_shift), steady(socket + 1, [on_l1])], 1)
  expect findings[0].role == :unassigned(:shifts_too_much)
    and findings[1].role is :assigned(_, _, _)
}

// The role of a clamp that fits L2 on the first circuit, beside these main clamps.
fn role_beside(mains: [Evidence], reactive: Response = nothing) -> Role {
  assign(mains + [steady(6, [on_l2, nothing], reactive)], 1)[mains.size].role
}

const l1_main = steady(3, [on_l1, on_l1])
const overruled = Role.unassigned(:other_phase(:l2, 0, :l1))

test "the one main clamp that fitted a circuit's heater decides its phase" {
  expect role_beside([l1_main]) == overruled
  expect role_beside([l1_main, steady(4, [nothing, on_l2])]) == overruled
  expect role_beside([steady(3, [on_l2, nothing])]) is :assigned(_, _, _)
}

test "if none or several of the main clamps fitted a circuit, they have no say in its phase" {
  expect role_beside([]) is :assigned(_, _, _)
  expect role_beside([steady(3, [each(nothing, weak), on_l1, on_l1])]) is :assigned(_, _, _)
  expect role_beside([l1_main, steady(4, [[-500, -500, 1000], nothing])]) is :assigned(_, _, _)
}

test "a main clamp that's refused has no say in a circuit's phase" {
  expect role_beside([steady(3, [on_l1, on_l1], large_shift)]) is :assigned(_, _, _)
  expect role_beside([steady(3, [nothing, on_l1]), steady(4, [on_l1, on_l1])]) is :assigned(_, _, _)
  expect role_beside([l1_main, steady(4, [on_l1, on_l1])]) == overruled
}

test "the shift comes before the main clamps' phase, and that before the same wire" {
  expect role_beside([l1_main], reactive: [0, 300, 0]) == :unassigned(:shifts_too_much)
  findings = assign([l1_main, steady(6, [on_l2]), steady(7, [on_l1]), steady(8, [on_l2])], 1)
  expect findings[1..].map(finding => finding.role)
    == [overruled, :assigned(:circuit(0), l1, Grade { reading: 100 }), overruled]
}

const on_l3: Response = [-500, -500, 1000]

fn overlap_among(evidence: [Evidence]) -> Overlap? {
  first_overlap(evidence[0].trials.size, assign(evidence, 1), evidence, 1)
}

test "the first circuit that two main clamps fitted is named, with its lowest two sockets" {
  m1 = steady(3, [on_l1, nothing, on_l1])
  m2 = steady(4, [nothing, on_l2, on_l2])
  expect overlap_among([m1, m2, steady(5, [nothing, nothing, on_l3])])
    == Overlap { circuit: 2, first: 3, second: 4 }
  expect overlap_among([m1, m2, steady(5, [nothing, on_l3, on_l3])])
    == Overlap { circuit: 1, first: 4, second: 5 }
}

test "a clamp only overlaps if it's a main one, is assigned and fitted that circuit clearly" {
  other = each(
    steady(6, [on_l1, nothing, nothing]),
    steady(4, [on_l1, nothing, nothing]),
    steady(4, [on_l2, nothing, nothing], [0, 300, 0]),
    steady(4, [between, on_l2, on_l2]),
  )

  expect overlap_among([steady(3, [on_l1, nothing, nothing]), other]) is none
}
