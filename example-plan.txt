# A plan for true-rent. Change it to match your own move.
# Dates are year-month-day. A line that begins with # is a comment.

[move]
move in: 2027-03-01
move out: 2027-11-20

[paydays]
payday: 1,600 every two weeks from 2027-02-05

[budget]
savings: 1,500 on 2027-02-05
spending: 400 weekly from 2027-02-05
spending: 250 on 2027-03-01
cushion: 200

[present home]
rent: 1,100 monthly
rent due: 2027-02-15
notice: 1 month
notice given: 2027-02-10
deposit: 1,100
deposit back: 14 days

[offer Canal View]
rent: 1,200 every four weeks
deposit: 1,200
fee: 150 on 2027-02-12 for the application

[offer Elm Street]
rent: 1,250 monthly
starts: 2027-02-22
minimum term: 6 months
deposit: 1,875 on 2027-02-19
deposit back: 30 days
increase: by 3% after 6 months

[offer Mill Lofts]
rent: 275 weekly
free: 4 weeks
minimum term: 12 months
final period: full
deposit: 550
fee: 20 monthly for parking
fee: 120 at end for cleaning
