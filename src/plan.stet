// Everything that the home seeker has entered.
import ./calendar { Cycle, Day, Days, Frequency, Length }
import ./money { Amount }
import ./rent { Rent }

pub data Plan {
  stay: Days,  // These are the days that she'll live in the new home.
  present: PresentHome?,
  incomes: List<Flow>,
  offers: List<Offer>,
  budget: Budget?,
}

// Money that comes in or goes out, once or repeatedly. A payday's amount is 0 if she only gave the
// dates.
pub data Flow { amount: Amount, first: Day, repeats: Frequency? }

pub data Budget {
  savings: Amount,  // She has this as the day `from` begins.
  from: Day,
  spending: List<Flow>,
  cushion: Amount,  // This is the least that she wants to keep.
}

pub data Offer {
  name: Text,
  rent: Rent,
  starts: Day,  // Rent runs from this day, which may be before she moves in.
  minimum_term: Length,
  fees: List<Fee>,
  deposits: List<Deposit>,
  deposit_back: Length,  // This is counted from the tenancy's last day.
}

pub data Fee { label: Text?, amount: Amount, due: FeeDue }

pub type FeeDue = on(Day) | at_end | repeating(Frequency)

pub spec fn Fee.is_due(self, day: Day, tenancy: Days) -> Bool {
  match @due {
    :on(date) => day == date
    :at_end => day == tenancy.until - 1
    :repeating(frequency) => tenancy.from <= day < tenancy.until
      and Cycle { frequency, anchor: tenancy.from }.falls_on(day)
  }
}

// Returns what's owed for this fee on this day, in cents.
pub spec fn Fee.owed_on(self, day: Day, tenancy: Days) -> Int {
  if @is_due(day, tenancy) { @amount.units } else { 0 }
}

pub data Deposit { amount: Amount, due: Day }

// Returns the day that it starts, or that of an earlier fee, deposit or rent ahead.
pub fn Offer.first_due(self) -> Day {
  claim result <= @starts
  claim every fee in @fees { not (fee.due is :on(day) and day < result) }
  claim every deposit in @deposits { result <= deposit.due }
  claim if @rent.paid_ahead is some(ahead) { result <= ahead.due }
  claim result == @starts
    or @rent.paid_ahead?.due == result
    or @fees.any(fee => fee.due == :on(result))
    or @deposits.any(deposit => deposit.due == result)

  var first = @starts
  for fee in @fees {
    if fee.due is :on(day) { first = min(first, day) }
  }

  for deposit in @deposits { first = min(first, deposit.due) }
  if @rent.paid_ahead is some(ahead) { first = min(first, ahead.due) }
  first
}

// Returns the days that she has to pay for, whether or not she lives there.
pub fn Offer.tenancy(self, stay: Days) -> Days {
  claim result.from == @starts
  claim result.until >= stay.until and result.until >= @minimum_term.after(@starts)
  claim if @rent.final_period is :prorated {
    result.until == stay.until or result.until == @minimum_term.after(@starts)
  }

  // She pays for no longer than she has to.
  claim @rent.can_stop_on(result.until)
  claim every day: Day {
    if day >= stay.until and day >= @minimum_term.after(@starts) and @rent.can_stop_on(day) {
      result.until <= day
    }
  }

  Days { from: @starts, until: @rent.stops(max(stay.until, @minimum_term.after(@starts))) }
}

pub data PresentHome {
  rent: Rent,  // The schedule begins with the payment on this cycle's anchor.
  notice_given: Day,
  notice: Length,
  term_ends: Day?,  // This is the last day of a minimum term.
  deposit: HeldDeposit?,
} where rent.free.is_empty() and rent.changes.is_empty() and rent.paid_ahead is none

pub spec fn PresentHome.is_rent_day_before_notice(self, day: Day) -> Bool {
  @rent.cycle.anchor <= day < @notice_given and @rent.cycle.falls_on(day)
}

// `back` is counted from the tenancy's last day.
pub data HeldDeposit { amount: Amount, back: Length }

// Returns the days that she still has to pay for.
pub fn PresentHome.tenancy(self, stay: Days) -> Days {
  claim result.from == @rent.cycle.anchor
  claim result.until >= stay.from and result.until > @notice.after(@notice_given)
  claim if @term_ends is some(last) { result.until > last }

  // She pays for no longer than she has to.
  claim @rent.can_stop_on(result.until)
  claim every day: Day {
    is_released =
      day > @notice.after(@notice_given) and not (@term_ends is some(last) and day <= last)
    if day >= stay.from and is_released and @rent.can_stop_on(day) { result.until <= day }
  }

  notice_ends = @notice.after(@notice_given)
  last_owed = max(notice_ends, @term_ends else notice_ends)
  Days { from: @rent.cycle.anchor, until: @rent.stops(max(last_owed + 1, stay.from)) }
}
