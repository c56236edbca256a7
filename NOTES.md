# Notes

## Open questions for the owner

1. **What are "reported losses"?** They could be the losses that the family reports, such as a spill, or the
   unexplained ones that the program reports. The book has both, in separate columns, and the balance takes off both.
2. **What if the tanks disagree with the amount written for a transfer?** Believing the amount would count the
   difference as production in one tank and as a loss in the other. So tanks that took part in a transfer are added
   together for that interval, and the report names any that came up short. The price is that a real leak from one of
   them, in that same interval, lowers production first, and only the rest of it is an unexplained loss.
3. **What about a transfer that nobody wrote down?** It looks just like a theft from one tank and a good day in
   another. It shows as an unexplained loss and as production until it's entered.
4. **Are a ticket's barrels gross or net?** The book takes them as what left the tank. If the family enters net
   barrels, the buyer's deductions show up as small losses.

## What must always hold

1. The book balances: opening stock plus production, less pickups and losses, is closing stock, to the hundredth of
   a barrel.
2. Moving oil between tanks never counts as production.
3. A pickup counts once, in the interval in which it happened, however late its ticket arrives.
4. Bottom water never counts as oil.
5. The wells' shares add up to what was produced, and a well that didn't pump gets none.
6. Oil that's missing from one tank isn't hidden by what the wells put into another, unless a transfer joined them.
7. An entry that was saved is never lost, and one that was refused changes nothing.
