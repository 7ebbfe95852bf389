# Notes

## Open questions about the spec
- **Are takings kept by department?** They're taken to be, as a till's department keys give them. A
  shop with only one total for the day is entered as one department. No total is split by guesswork.
- **Is the loss at cost or at the selling price?** At cost, in one currency, with no tax, policy
  limit or allowance for theft. An adjuster can take such an allowance off as an exclusion.
- **What does an adjuster exclude?** Either a record, such as a disputed note, or an amount of one
  department's stock, such as goods that the policy doesn't cover.
- **Who chooses the adjuster?** The staff who run the service, and never the family.

## Rules that must always hold
1. Goods that were delivered after the fire, or held elsewhere, never enter the loss.
2. A sale that's known by item is never deducted again through the day's takings.
3. Salvage reduces the claim exactly once.
4. Every exclusion by an adjuster stays visible, with its reason.
5. The same delivery note never counts twice.
6. The low figure is never above the high one, and neither is below zero.
7. Only a claim's own family and adjuster see it. Only the family enters records, and only the
   adjuster excludes them.
