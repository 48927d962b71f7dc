# Notes

## Open questions about the spec
- **Who pays for surplus, and may a later request use it?** It's charged to no department, and is
  reported by itself. It isn't offered to later requests, since the service isn't told what becomes
  of it.
- **What if the last safe day comes and the supplier's minimum isn't met?** The order goes out
  anyway, made up with surplus cases, and nobody is asked first. So a small request can cause an
  order of the whole minimum.
- **Does a short delivery serve requests on other orders?** No. It goes to the earliest need-by date
  among those whose units are in that order.
- **How does an order reach its supplier?** The service sends nothing. A buyer reads the open orders
  each day and passes them on, so a supplier's lead time should allow for that.

## What must always hold
1. Every order is for whole cases and meets the supplier's minimum, and each of its units is either
   somebody's or marked as surplus.
2. My approved request is never held for pooling past its last safe ordering day.
3. When a delivery is short, nobody gets a unit while someone who needs it sooner goes without.
4. Nothing is ordered for me without approval, nothing is ordered twice, and nothing that I asked
   for is forgotten.
5. My department pays once, for what it was handed, and the charges add up to what was delivered.
6. Other departments can't see or decide my requests, and nobody approves their own.
