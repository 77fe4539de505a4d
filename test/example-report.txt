Your stay: 2027-03-01 to 2027-11-20 (265 days)

Rank  Home        Advertised                 Total cost      Extra  Per day  Still to save
   1  Elm Street  1,250.00 monthly            11,713.83      +0.00    44.20       1,417.86
   2  Canal View  1,200.00 every four weeks   11,900.00    +186.17    44.91         842.86
   3  Mill Lofts  275.00 weekly               14,247.86  +2,534.03    53.77           0.00

1. Elm Street
   Tenancy: 2027-02-22 to 2027-11-20 (272 days)
   Cost: 11,320.97 rent + 392.86 for your present home after you move
   Refundable deposit: 1,875.00, not counted in the cost
   Overlap with your present home: 2027-02-22 to 2027-03-10 (17 days)
   Tightest stretch: 2027-02-19 to 2027-03-04 (14 days)
      You need 3,125.00, which is 1,525.00 more than your pay of 1,600.00.
      2027-02-19  Deposit             1,875.00
      2027-02-22  Rent to 2027-03-21  1,250.00
   Lowest balance: -1,217.86 on 2027-03-01
      You need savings of 2,917.86, and have 1,500.00.
      You're below 200.00 on 28 days, first on 2027-02-22.

2. Canal View
   Tenancy: 2027-03-01 to 2027-11-20 (265 days)
   Cost: 11,357.14 rent + 150.00 fees + 392.86 for your present home after you move
   Refundable deposit: 1,200.00, not counted in the cost
   Overlap with your present home: 2027-03-01 to 2027-03-10 (10 days)
   Tightest stretch: 2027-02-19 to 2027-03-04 (14 days)
      You need 2,400.00, which is 800.00 more than your pay of 1,600.00.
      2027-03-01  Rent to 2027-03-28  1,200.00
      2027-03-01  Deposit             1,200.00
   Lowest balance: -642.86 on 2027-03-01
      You need savings of 2,342.86, and have 1,500.00.
      You're below 200.00 on 11 days, first on 2027-03-01.

3. Mill Lofts
   Tenancy: 2027-03-01 to 2028-03-05 (371 days)
   Cost: 13,475.00 rent + 380.00 fees + 392.86 for your present home after you move
   Refundable deposit: 550.00, not counted in the cost
   Free periods save: 1,100.00
   Overlap with your present home: 2027-03-01 to 2027-03-10 (10 days)
   Owed after you leave: 4,164.29 of rent, for 106 days
   Tightest stretch: 2027-02-05 to 2027-02-18 (14 days)
      You need 942.86, which leaves 657.14 of your pay of 1,600.00.
      2027-02-15  Present home's rent to 2027-03-10  942.86
   Lowest balance: 1,337.14 on 2027-03-01
      You need savings of 362.86, and have 1,500.00.
