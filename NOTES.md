# Notes

## Open questions
- **What is a corridor's width?** Plots have neighbors but no shapes, so it's taken to be the number
  of lanes: chains from forest to forest that share no plot. A dead end widens nothing.
- **What if a decline leaves no corridor within the budget?** Signed contracts stand, and every
  unsigned offer is withdrawn. So the fund can be left paying for part of a corridor.
- **May a plot be paid for again once its contract has run out?** For now it never is.
- **Does bidding close at a set time?** For now it closes when staff say so.

## Rules that must always hold
1. Offers are only open while they and the signed contracts form an unbroken corridor of mature
   plots between the two forests.
2. An auction's open offers and signed contracts never cost more than its budget.
3. The corridor is built on the cheapest chain there is.
4. No grower is offered less than they asked.
5. No plot is paid for twice.
6. A signed contract is never changed or taken back.
7. No grower is ever shown another grower's price.
