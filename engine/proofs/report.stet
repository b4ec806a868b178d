// Why the bars' counts add up to the tally's.

part of report

proof fn leave_out_the_other_part(bars: [Counts], earlier: [Spark], spark: Spark, part: Part) {
  require describe(bars, earlier, part), spark.part != part

  claim describe(bars, earlier + [spark], part)
}

// Counts of the same sparks, out of as many pulses, are the same.
pub proof fn have_one_total(bars: [Counts], total: Counts, sparks: [Spark], part: Part) {
  require describe(bars, sparks, part), total.describe(sparks, part)
  require bars.sum(counts => counts.total()) == total.total()

  claim add_up_to(bars, total)
}
