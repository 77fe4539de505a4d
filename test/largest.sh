#!/bin/sh
# Runs the widest dates and largest amounts that a plan may have, and then a great many offers.
set -eu

cat > widest <<'END'
[move]
move in: 2999-12-31
move out: 2999-12-31
[paydays]
payday: 10,000,000,000 weekly from 1900-01-01
[present home]
rent: 10,000,000,000 weekly
rent due: 1900-01-01
notice: 9999 months
notice given: 2999-12-31
final period: full
deposit: 10,000,000,000
deposit back: 9999 months
[offer Early]
rent: 10,000,000,000 weekly
starts: 1900-01-01
rent due: 2999-12-31
fee: 10,000,000,000 weekly
[offer Long]
rent: 10,000,000,000 monthly
minimum term: 9999 months
free: 9999 months after 9999 months
increase: by 0% after 9999 months
deposit: 10,000,000,000 on 1900-01-01
deposit back: 9999 months
END
"$PROGRAM" --schedule widest > out
grep -qF 'Cost: 99,990,000,000,000.00 rent' out
grep -qF '2. Early' out

# With no notice to run, she owes two days of her last week, and waits centuries for the rest.
sed -e 's/^notice: .*/notice: 0 days/' -e '/^final period/d' widest > overpaid
"$PROGRAM" --schedule overpaid > out
grep -q "2999-12-30  Present home's rent overpaid  *7,142,857,142.86 " out
grep -q "3833-03-31  Present home's overpaid rent back  *-7,142,857,142.86 " out

# The longest balance runs from 1900 to 3833, and its refunds come up to 833 years later.
# It's lowest with the most spending and no pay.
cat widest - > earning <<'END'
[offer Dearest]
rent: 10,000,000,000 weekly
starts: 1900-01-01
fee: 10,000,000,000 weekly
minimum term: 9999 months
[budget]
savings: 10,000,000,000 on 1900-01-01
cushion: 10,000,000,000
END
"$PROGRAM" --schedule earning > out
grep -q '^   3833-03-25  10,000,000,000.00 ' out
grep -q "^   4666-06-30  Present home's deposit back " out
sed '/^payday/d' earning > spending
echo 'spending: 10,000,000,000 weekly from 1900-01-01' >> spending
"$PROGRAM" --schedule spending > out
[ "$(grep -cF 'below 10,000,000,000.00 on 706,098 days, first on 1900-01-01.' out)" = 2 ]
[ "$(grep -cF 'below 10,000,000,000.00 on 706,103 days, first on 1900-01-01.' out)" = 1 ]

# The most that can be paid ahead is 9,999 months of weekly rent, which is 43,477 weeks.
sed 's/^starts: .*/&\npaid ahead: 9999 months on 1900-01-01/' spending > ahead
"$PROGRAM" --schedule ahead > out
grep -q '1900-01-01  Rent ahead to 2733-04-02  *434,770,000,000,000.00 ' out

# The furthest that she can be sent back is 1,100 years. With a payday at the end of each short
# month, each month that has a 31st is in a stretch that misses the rent day before it.
sed -e '/^payday/d' -e '/^\[offer/,$d' -e 's/weekly$/monthly/' \
  -e 's/^rent due: .*/rent due: 2999-12-31/' widest | sed '/^\[paydays/d' > refused
printf '[offer A]\nrent: 1 weekly\n[paydays]\n' >> refused
awk 'BEGIN {
  split("02-28 04-30 06-30 09-30 11-30", ends)
  for (year = 1900; year < 3000; year++) for (n = 1; n <= 5; n++) print "payday: " year "-" ends[n]
}' >> refused
code=0
"$PROGRAM" refused 2> err || code=$?
[ "$code" = 1 ]
grep -qF 'on 2999-11-30,' err
grep -qF 'Write "rent due: 1900-01-31", and start your paydays by then' err

printf '[move]\nmove in: 2027-01-01\nmove out: 2027-12-31\n' > many
printf '[paydays]\npayday: monthly from 2026-12-25\n' >> many
awk 'BEGIN { for (n = 5000; n > 0; n--) printf "[offer %d]\nrent: %d weekly\n", n, n }' >> many
"$PROGRAM" many > out
grep -qx '1\. 1' out
grep -qx '5000\. 5000' out

# A year at 5,000 a week is 260,714.29. She also spends 53.00, and is paid 0.12.
sed 's/^payday: /payday: 0.01 /' many > budgeted
printf '[budget]\nsavings: 0 on 2027-01-01\nspending: 1 weekly from 2027-01-01\n' >> budgeted
"$PROGRAM" --schedule budgeted > out
grep -qF 'You need savings of 260,767.17, and have 0.00.' out
