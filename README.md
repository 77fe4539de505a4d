# True Rent for My Stay

`true-rent` compares homes that are priced weekly, every four weeks or monthly, over the dates that
you'll really live there. It builds each home's payment schedule, ranks the total costs, and shows
the tightest stretch between your paydays. With a budget, it also tells you whether your money lasts,
and how much to have saved.

## Running it
You describe your move and the offers in a text file, which is called a plan. From this folder, these
commands build the program, save an example plan that you can edit, and compare its homes:

    stet build -o tmp/true-rent
    tmp/true-rent --example > tmp/plan.txt
    tmp/true-rent tmp/plan.txt

For [the example plan](example-plan.txt), the report begins:

    Your stay: 2027-03-01 to 2027-11-20 (265 days)

    Rank  Home        Advertised                 Total cost      Extra  Per day  Still to save
       1  Elm Street  1,250.00 monthly            11,713.83      +0.00    44.20       1,417.86
       2  Canal View  1,200.00 every four weeks   11,900.00    +186.17    44.91         842.86
       3  Mill Lofts  275.00 weekly               14,247.86  +2,534.03    53.77           0.00

    1. Elm Street
       Tenancy: 2027-02-22 to 2027-11-20 (272 days)
       Cost: 11,320.97 rent + 392.86 for your present home after you move
       Refundable deposit: 1,875.00, not counted in the cost
       Overlap with your present home: 2027-02-22 to 2027-03-10 (17 days)
       Tightest stretch: 2027-02-19 to 2027-03-04 (14 days)
          You need 3,125.00, which is 1,525.00 more than your pay of 1,600.00.
          2027-02-19  Deposit             1,875.00
          2027-02-22  Rent to 2027-03-21  1,250.00
       Lowest balance: -1,217.86 on 2027-03-01
          You need savings of 2,917.86, and have 1,500.00.
          You're below 200.00 on 28 days, first on 2027-02-22.

To see every payment too, with each date's cash and balance, add `--schedule`:

    tmp/true-rent --schedule tmp/plan.txt

The program exits with 1 for a mistake in the plan, 2 for a wrong command line or a file that can't
be read, and 3 if the report couldn't be written.

## Writing a plan
A plan is a text file of sections. A DATE is written `2027-03-01`, and a LENGTH `10 days`, `2 weeks`
or `6 months`. Amounts have no currency sign. Anything that repeats is `weekly`, `every two weeks`,
`every four weeks` or `monthly`. Lines in **bold** are required, and those marked + can be repeated.

| `[move]` | |
|-|-|
| **`move in: DATE`** | your first day in the new home |
| **`move out: DATE`** | your last day there, which you pay for |

| `[offer NAME]`, one for each home | |
|-|-|
| **`rent: 300 weekly`** | paid in advance |
| `starts: DATE` | if rent starts before you move in |
| `rent due: DATE` | any rent day, such as the 1st of a month, if rent isn't due on the day that it starts |
| `minimum term: LENGTH` | counted from the start |
| `final period: full` | if the last period is charged whole. Otherwise it's `prorated`, by the day |
| `free: LENGTH` + | from the start. Or `2 weeks from DATE`, `1 month after 6 months`, `DATE to DATE` |
| `increase: by 3% from DATE` + | or `by 20`, or `to 1350`, and `after LENGTH` in place of the date. List them in order |
| `paid ahead: LENGTH` | rent that you pay in one sum at the start. Or `3 months on DATE`, which can't be after the start. The length can't be 0 |
| `fee: 150` + | paid at the start. Or `150 at start`, `150 at end`, `150 on DATE`, `25 monthly`. To name it, say when it's paid first, as in `25 monthly for parking` |
| `deposit: 1200` + | refundable, and paid at the start. Or `1200 on DATE` |
| `deposit back: LENGTH` | counted from the tenancy's last day. Otherwise it's back the next day |

| `[present home]`, if you have one | |
|-|-|
| **`rent: 1100 monthly`** | |
| **`rent due: DATE`** | a rent day on or before the move, usually your next one. The schedule starts there, so it's refused if your balance or a stretch would [leave out earlier rent](#rent-that-would-be-left-out) |
| **`notice: LENGTH`** | the notice that you owe |
| **`notice given: DATE`** | when you gave it, or will |
| `term ends: DATE` | the last day of a minimum term |
| `final period: full` | if notice has to run to the end of a rent period |
| `deposit: 1100` | what you'll get back. It needs a `deposit back: LENGTH` too, which is refused without it |

| `[paydays]`, for the tightest stretch and your balance | |
|-|-|
| `payday: 1600 monthly from DATE` + | or `500 on DATE`. Start on or before your first payment. Leave the amounts off every line to give just the dates |

For pay twice a month, write two monthly lines. For pay or rent on the last day of each month, give
a date that's a 31st. A payday that begins `2 weekly` or `4 weekly` is refused, since that could be
how often or how much. Write `every two weeks` or `every four weeks`, or for pay, `4.00 weekly`.

| `[budget]`, for your balance | |
|-|-|
| **`savings: 1500 on DATE`** | what you have as that day begins |
| `spending: 400 weekly from DATE` + | or `250 on DATE`. Your living costs, apart from the homes' payments |
| `cushion: 200` | the least that you want to keep. Otherwise it's 0 |

A budget is refused, at its `savings` line, if:
- an offer starts, or has a fee, a deposit or rent ahead due, before the savings date
- paydays are listed, but none has any pay
- the spending lines' amounts add up to more than 10,000,000,000, or the payday lines' do

### Rent that would be left out
Your present home's rent is counted only from its `rent due`, so there are two checks for rent days
before that. Each names the first that would be left out.
- **Your balance.** A budget is refused, at its `savings` line, if there's one on or after the
  savings date.
- **Your stretches.** Take the earliest of `rent due` and all the offers' payments, and go back to
  your last payday on or before it, if there is one. The plan is refused, at `rent due`, if there's
  such a rent day on or after the day found. A plan with no paydays is never refused for this, and
  any refusal of the budget comes first.

Both spell out the line to write, such as `rent due: 2027-01-31`. It's the latest earlier rent day
that passes both checks and, for monthly rent, has the same day of the month as the date that you
gave. If it's before both your first payday and the day left out, you're also told to start your
paydays by then, since that rent would otherwise be in a stretch with no pay.

## How it counts
- **Total cost** is the rent for the whole tenancy, its fees, and your present home's rent from the
  day that you move. A tenancy runs until you move out or its minimum term ends, whichever is later.
- **Part of a period** costs its share of that period's days. Free days and increases work the same
  way, so four free weeks of a 31-day month leave three days to pay.
- **Rent paid ahead** is one payment for every rent period that begins within that length of the
  tenancy's start. So three months of 900 monthly is 2,700.00, and 30 days of 250 weekly is five
  weeks, 1,250.00. A first part period counts as one, at its part price, and free days and increases
  apply as usual. Its row, such as `Rent ahead to 2027-05-31`, gives the last day covered, and the
  usual payments resume with the next period. It changes when you need the cash, and not the cost.
- **Your present home's last rent** is paid whole if it's due before the day that you give notice.
  The part that you don't owe is shown as `Present home's rent overpaid`. It comes back with that
  home's deposit, or on the day after the tenancy's last day if you have no deposit there. It counts
  toward the cash that you need, and never toward a cost.
- **A stretch** runs from a payday to the day before the next. The tightest is the one where the cash
  that you need, including deposits, is highest compared with that payday's pay. A refund helps only
  with payments on later days.
- **Your balance** is followed for each home, on every day from the savings date through that
  tenancy's last day, or the last payment for either home if that's later. A refund never makes it
  run on, so a later one is only listed with the payments. It's taken after the day's pay, spending
  and payments for both homes, and before its refunds, which count from the next day. It carries
  over, and can be negative. Pay, spending and your present home's rows before the savings date are
  already in your savings, but later refunds still come. With no paydays, you have no pay.
- **The savings that you need** are the least, from 0.00 up, that keep every day's balance at or
  above your cushion. `Still to save` is that less what you have, or 0.00 if you have enough. A
  budget never changes a cost, a rank, a payment or a tightest stretch.
- **The balance table** follows each home's payments with `--schedule`. It has a row for the savings
  date, and for each later day on which money moves. `Housing` is that day's payments together, and
  `Refunds` aren't in that row's balance yet.

## Limits that could surprise you
The report doesn't warn you of any of these.

**You may need more cash than is shown.**
- A new home's last rent covers only the days that you owe, even if it's due before you give notice
  there. Your landlord may take the whole period and refund the rest.
- Rent paid ahead never runs past the tenancy's last day, though your landlord may take it all and
  refund the rest. Give a `minimum term` if you'd owe all of it.
- A free first month makes `paid ahead: 1 month` 0.00. Your landlord may ask for the first month that
  isn't free instead.
- A balance that runs on through a minimum term has no rent for your next home, unless you add that
  as `spending`.
- Spending outside a balance's days has no effect, so a mistyped year drops it.

**Some dates may not be your landlord's.**
- A repeating fee counts from the tenancy's start and not from `rent due`. It also goes on through a
  full final period, after you've left.
- A minimum term, and an increase's `after`, count from the start's day of the month and not from
  `rent due`. So a term may not be a whole number of rent periods.

**A stretch shows only part of your money.**
- Each stretch stands alone, with nothing carried over. So even a small second income opens a new
  one, which can hide part of a shortfall. Add a budget to follow your money from day to day.
- Your present home counts only from its `rent due`. So a stretch before your first payday has none
  of its earlier rent, and earlier stretches, with nothing else to pay, aren't compared.

**A fee's name is never charged.** A name that seems to hold a timing or an amount is refused. That
goes by English words and numbers that stand alone, so it misses a name such as
`parking until Easter` or `parking and 40gbp storage`. `--schedule` shows what's really charged.

## What's proved, and what's tested
A rule that's proved holds for every plan that gets a report, while one that's only tested has been
tried on examples or generated plans. In short, the payments, costs, ranks, stretches and balances
are proved. Printing them is only tested, and so is most of reading your plan.

### Payments
These are proved:
- Monthly rent days, fees and paydays follow the calendar, and four-weekly ones are 28 days apart.
- A new tenancy lasts until you move out and its minimum term has ended. Your present one lasts until
  you move, your notice has run and its term has ended. Only a full final period makes either longer,
  and then just to the end of that period.
- You pay once for each day of either tenancy. A usual payment is due on the tenancy's first day or
  on a rent day. It's its days' share of the rent at the time, to the nearest cent, with nothing for
  free days.
- If an offer asks for rent ahead, you pay it once, and need all of it in cash on its date. It's the
  sum of the usual payments for the tenancy's periods that begin within its length. None of that
  home's other rent is due until those days have passed.
- On each rent day before you give notice, you need your present home's whole rent in cash. You
  overpay on no other day. It all comes back in one later refund, with your deposit, or on the day
  after the tenancy if you have none.
- Each fee is paid in full on the days that it's due, and on no others.
- You pay each of an offer's deposits on its date. Either home's deposit comes back in full, on the
  day that `deposit back` gives, and never before your last day there.

The order of a day's rows is only tested, except that no payment follows money that has come back.

### Costs and ranks
These are proved:
- A home's cost is all of its rent and fees, and your present home's rent from moving day on. The
  share of a payment that spans moving day is less than a cent out.
- Overpaid rent is never a cost. Changing a deposit or a budget changes no cost and no rank, and a
  budget changes no payment.
- Every offer is ranked once, and none comes before a cheaper one. A home's rank is its place in the
  list, unless it costs the same as the one above, whose rank it then shares.

It's only tested which of two tied homes comes first.

### The tightest stretch
These are proved:
- A stretch runs from one of your paydays to the next, or lies before the first or after the last. It
  has just its own payday's pay, and just the payments of its own dates.
- Its cash needed is exactly enough to make those payments in order, with a day's refunds last.
- Of all the stretches that need cash, none is tighter than the one that's chosen.

It's only tested which of two tied stretches is chosen, and that a budget doesn't change the choice.

### Your balance
These are proved:
- A home has a balance on just the days from the savings date through its tenancy's last day, or the
  last payment for either home if that's later.
- It counts each pay, spending, payment and refund from the savings date on once, and a refund only
  from the next day. The lowest is the earliest day with the least.
- With the savings that you're told you need, no day's balance is below your cushion. If you need
  any, then with a cent less some day's is. A refund that comes after both your tenancy and your last
  payment never changes that figure.
- `Still to save` is how much more you need than you have. It's 0.00 exactly when no day is below
  your cushion.

It's only tested how many days are below your cushion, which of them is the first, and which days the
balance table lists.

### Reading and refusing a plan
These are proved:
- When a section is read, each of its lines is either read or reported as a mistake.
- A plan is refused if it would leave out a rent day of your present home, either from a balance or
  from a tightest stretch that begins on a payday.
- The `rent due` that's then worked out keeps your rent days, and neither check refuses it. Up to the
  date that you gave, it's the latest such day that, for monthly rent, has your day of the month.

The rest is only tested:
- The tests check that every section is read, and that each line is understood and then used. That
  includes its dates, amounts and defaults, a free period's days, and an increase's date and new rent.
- They check every other refusal, such as those of a fee's name, of rent ahead, and of a budget that
  would miss an offer's payment. They also check each refusal's words and line, and which comes first.
- They check that the `rent due` to write is printed and keeps your costs, and when you're told to
  start your paydays earlier.

### The printed report
It's only tested that each figure is printed beside the right home or day. The report's other figures
are only tested too. They are the extra cost, the cost per day, the cost's parts, the overlap, what
free periods save and what's owed after you leave.

On generated plans, the printed ranks, costs, cash for each day, tightest stretch, balances and
savings needed are compared with a separate day-by-day model. Every sum is also checked as the
program runs, so one that's too large would stop it, and wouldn't give a wrong figure.

To check all of this yourself, run `stet prove` and then `stet test --scripts`.
