# Reviews

## 2027-01-07, at dd8ade3: no bug found

### What I tried
- 20,000 random plans against a new day-by-day model (not committed), with every kind of line and
  many dates at a month's end. Every line of 17,229 `--schedule` reports matched, and the other
  2,771 plans were rightly refused at `savings`. The 24 given cases match too.
- Odd dates, lengths, amounts and names, including control characters, and a bad `paid ahead`.
- An empty file, a folder, a link, CR LF, UTF-16, the same plan twice, a report piped back in, and a
  full disk.
- Large plans: 1,000 ten-year offers with a budget, 100,000 spending lines, 10,000 free periods with
  10,000 increases, and 1,100 years of the largest weekly rent. The slowest took 1.3 s.

### Gaps for the owner to decide
README.md or NOTES.md gives each of these rules, so I don't count them as bugs, but each could hurt
a user. The report warns of none of them. Dates are in 2027.

1. **Rent ahead that outlasts the stay.** Stay 1 March to 30 April, `rent: 900 monthly`,
   `paid ahead: 6 months`, savings of 2,000. She's shown 1,800.00 and nothing still to save. If the
   landlord takes all 5,400.00, she's 3,400.00 short. This is NOTES.md's open question.
2. **Rent ahead with a free period.** `rent: 900 monthly`, `free: 1 month` and `paid ahead: 1 month`
   give a rent ahead of 0.00. A landlord who wants a month at signing may well take 900.00 then,
   for the first month that isn't free.
3. **A new home's last rent.** Stay 1 March to 3 April, `rent: 900 monthly`, savings of 1,000. She's
   shown 90.00 on 1 April and nothing still to save. If the landlord takes the whole month and
   refunds the rest, she's 800.00 short.
4. **A stretch leaves out present rent from before `rent due`.** Pay of 1,500 monthly from
   1 February, present rent of 300 weekly, `rent due: 2027-02-22` (her next one), a deposit of 900 on
   25 February, and no budget. February's stretch "leaves 300.00 of your pay", though three more
   rents came out of that pay. With `rent due: 2027-02-01`, it's 600.00 short.
5. **The new refusal can mislead someone whose rent is due on the 31st.** She moves on 31 March.
   Her present home has `rent: 1550 monthly`, `rent due: 2027-03-31`, `final period: full` and a
   month's notice given on 28 February. Her savings and first payday are on 19 February. The refusal
   names 2027-02-28. Giving that day moves her rent to the 28th, and adds 1,400.00 that she doesn't
   owe to every cost. Giving 2027-01-31, as README.md advises, gets the cost right. But unless she
   also backdates her paydays, January's rent, which she has paid, can become her tightest stretch.
6. **A fee's name can still hide a charge or a date.** `25 monthly for parking and 40gbp storage`,
   `… parking + 40/storage` and `… parking x2` each charge just 25.00 a month.
   `40 at start for keys on 1st June` is charged at the start. The owner has accepted this limit.

One message is misleading, though the refusal is right. A present home with `deposit back` and no
`deposit` is told `[present home] has no "deposit back"`, when it's the `deposit` that's missing.

## 2027-01-07, at 3e72cfe: no bug found

### What I tried
The review above compared reports with a model, so this one looked elsewhere. No script is committed.
- 4,000 random plans, each compared with changed copies of itself, around month ends, leap days,
  1970 and 2100. I moved each by 400 years, shuffled its lines and sections, ran one offer alone,
  added a day to the stay, and took out its budget or its rent ahead. I fed back the savings that it
  asked for, and then a cent less. In 3,764 I also carried the savings to the balance's next row.
  Every answer agreed.
- 36,806 typos and cut lines in the example plan, and that plan cut short at each character. None
  crashed. The typos that changed a figure all left a valid line, or a comment or a blank one.
- Wrong and repeated arguments, closed input and output, a slow pipe at each end, a named pipe, a
  file name that isn't UTF-8, another time zone and locale, and wide and right-to-left names.
- 100,000 deposits, 20,000 weekly fees, 10,000 payday lines and a 5 MB fee name each took under 1 s.
  30,000 offers took 6.7 s.
- By hand, rules that meet: fees with `rent due` or a full final period, a balance after she leaves,
  a second income, and a rent day on the 31st.

### More gaps for the owner to decide
These follow the documented rules too, so they aren't bugs, but each could hurt a user. The six above
are still open. Dates are in 2027 unless a year is given.

7. **A balance goes on after she leaves, with no rent for her next home.** Stay 1 March to
   31 August, `rent: 900 monthly`, `minimum term: 12 months`, pay of 1,000 monthly from 1 March and
   savings of 0. She's told that she needs no savings. If her next home is 900 too, she's 4,200.00
   short by February. She can add that as `spending`, but nothing tells her to.
8. **A wrong year drops spending without a word.** Stay in March, `rent: 900 monthly`, savings of
   1,000 on 5 February and `spending: 800 on 2027-03-01` leave 700.00 still to save. With
   `2026-03-01`, an easy slip in January, or `2072-03-01`, it's 0.00. The line has no effect on any
   home, and nothing says so.
9. **A monthly fee ignores `rent due`.** Stay 20 March to 30 June, `rent: 900 monthly`,
   `rent due: 2027-04-01`, `fee: 150 monthly for parking`, pay of 1,100 monthly from 15 March and
   savings of 300 on that day. The fee falls on each 20th, and she has nothing still to save. If the
   landlord takes it at the start and then with each rent, she's 148.39 short on 1 April. She can
   only say so with a line for each month.
10. **A small second income can hide half of a shortfall.** Stay in March, pay of 1,000 monthly from
    25 February, `rent: 1400 monthly` and `deposit: 400 on 2027-03-15`. She's shown 800.00 short.
    Add `payday: 5 on 2027-03-10`, and she's shown 400.00 short, though she still has to find 795.00
    before her next wage. The owner has settled that each stretch stands alone.
11. **`Still to save` compares homes over different days.** Stay 1 March to 31 August, no pay, and
    savings of 9,000 and spending of 100 weekly from 1 March. Two offers of 900 monthly with a
    deposit of 900 differ only in that one has `deposit back: 6 months`. They show 0.00 and
    2,600.00. All of that is six more months of living costs, which she has in either home.
12. **A full final period also extends repeating fees, which can change the ranking.** Stay 1 March
    to 2 April, with `final period: full` on both offers. One is 900 monthly with
    `fee: 30 weekly for cleaning`, and costs 2,070.00. It ranks below one of 1,000 monthly, at
    2,000.00. Without the four cleanings after she has left, it would cost 1,950.00 and come first.
13. **A minimum term can be short of whole rent periods.** Stay 28 February to 30 April,
    `rent: 3100 monthly`, `rent due: 2027-03-31` and `minimum term: 6 months`. The term ends on
    27 August and costs 18,300.00, where six rents are 18,600.00. Free months from such a day are
    whole periods, but a term and an increase's `after` count from the 28th.
14. **`payday: 4 weekly from DATE` is pay of 4.00 a week.** "4 weekly" is a common way to say every
    four weeks, and a payday needs no amount. Her stretches become 7 days long, though the report
    does say "your pay of 4.00".
