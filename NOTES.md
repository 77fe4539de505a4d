# Notes

## Open questions
SPEC.md leaves these open. Each has the answer that the program gives today.

- **What is part of a rent period worth?** Its days, over the days of that same period. So ten days
  of a 31-day month cost 10/31 of the rent. Some landlords use 12/365 or 1/30 a day instead.
- **What is the "tightest" stretch?** The one whose cash needs most exceed its pay, or simply the
  one that needs most cash if she gives no pay. Nothing is carried over from earlier stretches.
- **Does the day that she gives notice count toward it?** No, which is the dearer reading. One
  month's notice on 10 February makes 10 March the last day.
- **What if an offer starts after her moving day?** The plan is refused. That home would look cheap
  only because it houses her for fewer days.

## Rules that must always hold
1. A month is a calendar month, and is never treated as four weeks.
2. I'm billed once for each day of a tenancy, and never for a free day.
3. Rent that I owe under a minimum term or a notice counts, even if I leave earlier.
4. A refundable deposit changes the cash that I need, and never a home's cost or rank.
5. No home is ranked above a cheaper one, and none is left out.
6. No stretch between paydays is tighter than the one that I'm shown.
7. A line of my plan that can't be understood is reported, and never ignored.
