// Plans whose `rent due` would leave out some of her present home's rent.
import ./plan_file
import ./report
import ./sections { Mistake }

// Her `rent due` is on line 8.
const february = """
  [move]
  move in: 2027-03-01
  move out: 2027-04-30
  [paydays]
  payday: 1,500.00 monthly from 2027-02-01
  [present home]
  rent: 300.00 weekly
  rent due: 2027-02-22
  notice: 1 week
  notice given: 2027-02-21
  [offer Elm]
  rent: 900.00 monthly
  deposit: 900.00 on 2027-02-25
  """

test "a stretch that would leave out earlier rent is refused" {
  message = "rent due: a stretch would leave out your present home's rent on 2027-02-01, "
    + "so give an earlier \"rent due\" in [present home]"
  expect plan_file.parse(february) fails Mistake { line: 8, message }

  mended = plan_file.parse(february.replace("due: 2027-02-22", "due: 2027-02-01"))
  expect report.write(mended, false).contains("600.00 more than your pay of 1,500.00.")
}
