// Why the direct compiler can skip the full power, on a dry bed or when an estimate is sure.
part of direct

proof fn dry_entry_is_zero(curve: Curve, stage: Stage) {
  require stage * nanometres_per_millimetre <= curve.offset

  claim nearest_entry(curve.flow(stage)) == 0

  prove power_of_zero(curve.exponent) == 0.0
}

// The prover follows `pow` into this special case from code, but not from a lemma.
fn power_of_zero(exponent: curve.Positive) -> F64 {
  claim result == 0.0 and identical(result, (0.0).pow(exponent))

  (0.0).pow(exponent)
}

proof fn sure_estimate_is_nearest(estimate: u64, margin: Margin, flow: F64) {
  require is_within_margin(estimate, margin, flow)

  claim fraction_of(estimate) <= 2 * margin or litres_of(estimate) == nearest_entry(flow)
}
