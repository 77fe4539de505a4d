# Reviews

## 2027-01-07, at dd8ade3: no bug found

### What I tried
- 20,000 random plans against a new day-by-day model (not committed), with every kind of line and
  many dates at a month's end. Every line of 17,229 `--schedule` reports matched, and the other
  2,771 plans were rightly refused at `savings`. The 24 given cases match too.
- Odd dates, lengths, amounts and names, including control characters, and a bad `paid ahead`.
- An empty file, a folder, a link, CR LF, UTF-16, the same plan twice, a report piped back in, and a
  full disk.
- Large plans: 1,000 ten-year offers with a budget, 100,000 spending lines, 10,000 free periods with
  10,000 increases, and 1,100 years of the largest weekly rent. The slowest took 1.3 s.

### Gaps for the owner to decide
README.md or NOTES.md gives each of these rules, so I don't count them as bugs, but each could hurt
a user. The report warns of none of them. Dates are in 2027.

1. **Rent ahead that outlasts the stay.** Stay 1 March to 30 April, `rent: 900 monthly`,
   `paid ahead: 6 months`, savings of 2,000. She's shown 1,800.00 and nothing still to save. If the
   landlord takes all 5,400.00, she's 3,400.00 short. This is NOTES.md's open question.
2. **Rent ahead with a free period.** `rent: 900 monthly`, `free: 1 month` and `paid ahead: 1 month`
   give a rent ahead of 0.00. A landlord who wants a month at signing may well take 900.00 then,
   for the first month that isn't free.
3. **A new home's last rent.** Stay 1 March to 3 April, `rent: 900 monthly`, savings of 1,000. She's
   shown 90.00 on 1 April and nothing still to save. If the landlord takes the whole month and
   refunds the rest, she's 800.00 short.
4. **A stretch leaves out present rent from before `rent due`.** Pay of 1,500 monthly from
   1 February, present rent of 300 weekly, `rent due: 2027-02-22` (her next one), a deposit of 900 on
   25 February, and no budget. February's stretch "leaves 300.00 of your pay", though three more
   rents came out of that pay. With `rent due: 2027-02-01`, it's 600.00 short.
5. **The new refusal can mislead someone whose rent is due on the 31st.** She moves on 31 March.
   Her present home has `rent: 1550 monthly`, `rent due: 2027-03-31`, `final period: full` and a
   month's notice given on 28 February. Her savings and first payday are on 19 February. The refusal
   names 2027-02-28. Giving that day moves her rent to the 28th, and adds 1,400.00 that she doesn't
   owe to every cost. Giving 2027-01-31, as README.md advises, gets the cost right. But unless she
   also backdates her paydays, January's rent, which she has paid, can become her tightest stretch.
6. **A fee's name can still hide a charge or a date.** `25 monthly for parking and 40gbp storage`,
   `… parking + 40/storage` and `… parking x2` each charge just 25.00 a month.
   `40 at start for keys on 1st June` is charged at the start. The owner has accepted this limit.

One message is misleading, though the refusal is right. A present home with `deposit back` and no
`deposit` is told `[present home] has no "deposit back"`, when it's the `deposit` that's missing.
