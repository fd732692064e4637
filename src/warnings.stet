// The two warnings that comparing orders may take long. They go to standard error, and are no part
// of the report.
import ./crowding
import ./job { Job }
import ./piles { Survey }
import ./sequence { Rules }

// A job that's ordered within one second mustn't be called slow, and one that takes five must.
pub const patience = 3s

pub const slow = "comparing orders is slow, and may take minutes or much longer."
  + " It helps to add sequences, or adjust a noisy scan's blank level."

// Nine stencils that overlap have fewer orders than this, and ten have more.
const many_orders = 1_000_000

// Warns if the stencils that ink some pixel can be printed in more than `limit` orders, since the
// search may have to try them all.
pub fn crowded(job: Job, survey: Survey, limit: Size = many_orders) -> Text? {
  deepest = try survey.piles.max_by(pile => pile.stencils.size)
  if not Rules.none_for(deepest.stencils.size).permit_more_than(limit) { return none }
  crowd = try crowding.find(job.print, job.rules, limit)
  "{crowd.stencil_count} stencils overlap at x={crowd.x}, y={crowd.y}"
    + " in over {limit.with_commas()} permitted orders,"
    + " so this may be very slow or run out of memory."
    + " It helps to add sequences, set a margin to leave out registration marks,"
    + " or adjust a noisy scan's blank level."
}
