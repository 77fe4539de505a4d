# Notes

## Open questions
- **May the `rent due` that she's told to write be later than the one that she gave?** It's "the
  latest rent day that passes both checks", and a later one sometimes passes. With pay on the 1st,
  weekly rent due on 22 February and nothing else to pay before a move on 1 March, 1 March does. That
  would drop February's rent instead of counting it, so today she's always told an earlier day.

## Rules that must always hold
1. A month is a calendar month, and is never treated as four weeks.
2. I'm billed once for each day of a tenancy, and never for a free day.
3. Rent that I owe under a minimum term or a notice counts, even if I leave earlier.
4. A refundable deposit changes the cash that I need, and never a home's cost or rank.
5. No home is ranked above a cheaper one, and none is left out.
6. No stretch between paydays is tighter than the one that I'm shown.
7. A line of my plan that can't be understood is reported, and never ignored.
8. On every rent day before I give notice, I'm shown the whole of my present home's rent as cash
   that I need.
9. Rent that I overpay comes back in full, once, on a later day, and never changes a home's cost or
   rank.
10. If I start with the savings that I'm told I need, no day's balance is below my cushion. If I need
    any, then with a cent less some day's is.
11. From the savings date to its last day, my balance counts each pay, spending, payment and refund
    exactly once, and no refund helps on the day that it arrives.
12. A budget never changes a home's cost, rank, payments or tightest stretch.
13. Rent that I pay ahead is all cash that I need on its date, and none of that home's other rent
    falls due before the days that it covers have passed.
14. No balance that I'm shown leaves out a rent day of my present home from the savings date on.
15. A tightest stretch that begins on a payday has every rent day of my present home that falls in it.
16. The `rent due` that I'm told to write keeps my rent days and costs as they were, and neither check
    refuses it.
17. A refund that comes after both my tenancy and my last payment never changes the savings that I
    need.

## Other rules
- Part of a period is worth its days over that period's own days, so ten days of a 31-day month cost
  10/31 of the rent.
- The day that she gives notice doesn't count toward it. One month's notice on 10 February makes
  10 March the last day.
- Each stretch stands alone, with nothing carried over, even if a small second income opens it. If
  she gives no pay, the tightest is the one that needs most cash.
- An offer that starts after her moving day is refused.
- A named fee has to say when it's paid, so `150 for the application` is refused.
- Overpaid rent is listed directly after the payment that it completes. Its refund is first among
  that day's refunds, and so just before her present home's deposit, even one of 0.00.
- `deposit: 0` on her present home is still a deposit, so overpaid rent waits for its day.
- A month after the 29th, 30th or 31st is the last day of a shorter month. Later rent days return to
  the original date.
- Each bill is rounded once, with half a cent rounded up. A percentage increase is rounded the same
  way, and applies to the rent after the increases above it. An increase can't lower the rent.
- Free periods don't lengthen a minimum term or reduce fees. Days that are free twice count once.
  Free months that are counted from a monthly rent day are whole rent periods. `1 month after
  11 months` is counted from the tenancy's start, so it's all of the twelfth month.
- Rent ahead is the sum of the bills that it replaces, each rounded by itself, so it never changes a
  cost. A free period doesn't lengthen it, and it has its row even if it's 0.00 or covers one period.
- A repeating fee is charged in full from the tenancy's first day for as long as the tenancy lasts.
  A dated fee is always charged, even if its date is outside the tenancy.
- A fee's name can't contain a date or words such as "monthly", "pcm", "per" or "at end", however
  they're punctuated, since they would be ignored. It can mention an occasion, as in "exit cleaning"
  or "June parking", only if the fee doesn't repeat.
- Nor can a fee's name have a number that stands alone, since that may be a second charge. So
  "bay 12" is refused, while "bay-12" and "24/7 gym" are names.
- Lines end with LF or CR LF. Any other line break inside one is refused, even in a comment.
- If she leaves during a minimum term, rent stays on its usual days and the deposit comes back after
  the term. No reletting is assumed. A deposit can't be due after she moves out.
- She pays for her present home until she moves, even if her notice ends sooner. Of the payment
  that spans moving day, the earlier days are rounded and the rest is the cost.
- Homes that cost the same share a rank, and keep the plan's order. Two can't have the same name.
- A stretch that needs no cash is never the tightest, and the earliest wins a tie. All the payments
  before her first payday are one stretch with no pay, and all those from her last are one stretch.
- The earliest day wins a tie for the lowest balance. A balance that equals her cushion isn't below
  it.
- An amount of 0.00 moves no money, so it gets no row in the balance table. A payment of 0.00
  still makes the balance run to its day, while a refund of 0.00 doesn't. An offer's fee, deposit or
  rent ahead of 0.00 is still refused before the savings date. So is a present home's rent day of
  0.00 that her balance or a stretch would leave out.
- A spending or payday amount that's too large by itself is reported at its own line, and not at
  `savings`.
- Years run from 1900 to 2999, lengths to 9,999, and amounts to 10,000,000,000, as do one offer's
  fees together. These keep dates and totals in range.
- `1,20`, `0,125`, `1.200` and a percentage with a comma are refused as ambiguous.
