# Notes

## Rules that must always hold
1. A month is a calendar month, and is never treated as four weeks.
2. I'm billed once for each day of a tenancy, and never for a free day.
3. Rent that I owe under a minimum term or a notice counts, even if I leave earlier.
4. A refundable deposit, or rent that I overpay, changes the cash that I need, and never a home's
   cost or rank.
5. No home is ranked above a cheaper one, and none is left out.
6. No stretch between paydays is tighter than the one that I'm shown.
7. A line of my plan that can't be understood is reported, and never ignored.
8. On every rent day before I give notice, I'm shown the whole of my present home's rent as cash
   that I need. What I overpay comes back in full, once, on a later day.
9. Rent that I pay ahead is all cash that I need on its date, and none of that home's other rent
   falls due before the days that it covers have passed.
10. A budget never changes a home's cost, rank, payments or tightest stretch.
11. From the savings date to its last day, my balance counts each pay, spending, payment and refund
    exactly once. No refund helps on the day that it arrives, and one that comes after both my
    tenancy and my last payment never changes the savings that I need.
12. If I start with the savings that I'm told I need, no day's balance is below my cushion. If I need
    any, then with a cent less some day's is.
13. No rent day of my present home is left out of my balance from the savings date on, or out of a
    tightest stretch that begins on a payday.
14. The `rent due` that I'm told to write is always earlier than the one that I gave. It keeps my
    rent days and costs as they were, and neither check for left-out rent refuses it.

## Other rules
These are the ones that neither SPEC.md nor README.md gives.

### Dates and rent
- A month after the 29th, 30th or 31st is the last day of a shorter month. Later rent days return to
  the original date.
- Each bill is rounded once, with half a cent rounded up. A percentage increase is rounded the same
  way, and applies to the rent after the increases above it. An increase can't lower the rent.
- Free periods don't lengthen a minimum term or rent ahead, and don't reduce fees. Days that are free
  twice count once.
- Free months that are counted from a monthly rent day are whole rent periods. `1 month after
  11 months` is counted from the tenancy's start, so it's all of the twelfth month.
- If she leaves during a minimum term, rent stays on its usual days and the deposit comes back after
  the term. No reletting is assumed.
- A repeating fee is charged in full, even for a part period, until the tenancy ends. A dated fee is
  always charged, even if its date is outside the tenancy.

### Her present home
- The day that she gives notice doesn't count toward it. One month's notice on 10 February makes
  10 March the last day.
- Of the payment that spans moving day, the earlier days are rounded and the rest is the cost.
- `deposit: 0` is a deposit, so overpaid rent waits for its day.

### Rows and ties
- A day's rows are her present home's, and then the offer's rent, fees and deposits. Overpaid rent
  directly follows the payment that it completes. Refunds move to the end, with overpaid rent first
  and her present home's deposit next. A refund of 0.00 moves only on the day that overpaid rent
  comes back.
- Rent ahead has its row even if it's 0.00 or covers one period.
- An amount of 0.00 gets no row in the balance table. A payment of 0.00 makes the balance run to its
  day, while a refund of 0.00 doesn't.
- All the payments before her first payday are one stretch with no pay, and all those from her last
  are one stretch. A stretch that needs no cash is never the tightest. If she gives no pay, the
  tightest is the one that needs most cash.
- Homes that cost the same keep the plan's order, and the earliest stretch wins a tie.

### What's refused
- An offer can't start after her moving day or have another's name, and its deposit can't be due
  after she moves out.
- A payment or a rent day of 0.00 counts like any other, in the checks for an offer's payment before
  the savings date and for left-out rent.
- A fee's name can't contain a date or words such as "monthly", "pcm", "per" or "at end", however
  they're punctuated, since they would be ignored. It can mention an occasion, as in "exit cleaning"
  or "June parking", only if the fee doesn't repeat. It can't have a number that stands alone, since
  that may be a second charge. So "bay 12" is refused, while "bay-12" and "24/7 gym" are names.
- Years run from 1900 to 2999, lengths to 9,999, and amounts to 10,000,000,000, as do one offer's
  fees together. An amount that's too large by itself is reported at its own line.
- `1,20`, `0,125`, `1.200` and a percentage with a comma are refused as ambiguous.
- Lines end with LF or CR LF. Any other line break inside one is refused, even in a comment.
