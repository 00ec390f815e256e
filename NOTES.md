# Notes

## Open questions
- **What if a segment starts below the flow that an earlier one reached?** Published coefficients
  are rounded, so small drops at a breakpoint are common, and there "never decrease" pulls against
  "within half a percent". For now the table stays level across a drop if it can do so within the
  tolerance (a drop of up to about 1%), and otherwise the rating is refused. Neither rule is bent.
- **Does the rated range include its top?** For now it does: 0.100 m to 0.200 m has 101 entries.

## Rules that must always hold
1. A higher stage never reads a lower discharge.
2. Every entry is within half a percent of the curve, or within one litre per second where the flow
   is small (under 200 L/s, where a litre is the wider of the two).
3. A table has exactly one entry for each millimetre of the rated range.
4. Each segment's entries start at its declared breakpoint, and no sooner.
5. A rating that can't keep these rules is refused, and no logger gets a wrong or partial table.
