// All that follows for the whole batch. A live value is only worked out when it's read, and the
// Plan reads none of these, so the quantity can't slow it.
import ../rules/batch { Batch }
import ../rules/loads { Way }
import ../rules/offer { Offer }
import ./document
import ./plan

pub live way = document.current.way

live load_by_load = batch.run(plan.job, plan.schedule.steps, :load_by_load)
live clamping_by_clamping = batch.run(plan.job, plan.schedule.steps, :clamping_by_clamping)

pub fn batch_for(way: Way) -> Batch? {
  match way {
    :load_by_load => @load_by_load
    :clamping_by_clamping => @clamping_by_clamping
  }
}

pub live chosen = batch_for(@way)

pub live is_on_sheet =
  plan.job.quantity is not none or (@chosen is some(made) and made.replacements() > 0)

live quickest = offer.quickest(plan.job, plan.candidates)

pub live offered: Offer? = if @quickest is some(best)
    and @chosen is some(mine)
    and best.beats(mine.total(), plan.is_out_of_order) {
  best
} else {
  none
}
