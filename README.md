# inkorder
Proofs a layered stencil print in different ink orders, and shows where slightly misplaced stencils would leave gaps.
