// Laws that compare several calls. This file is only here for its proofs.

import ./hyperbolic { Line }

pub proof fn relation_ignores_order(a: Line, b: Line) { claim a.relation_to(b) == b.relation_to(a) }

pub proof fn relation_ignores_direction(a: Line, b: Line) {
  claim a.reversed().relation_to(b) == a.relation_to(b)
}
