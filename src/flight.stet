// A flight on a given day, such as EK510/08JAN.

table Month | code: Str | days: Int {
  january   | "JAN"     | 31
  february  | "FEB"     | 29
  march     | "MAR"     | 31
  april     | "APR"     | 30
  may       | "MAY"     | 31
  june      | "JUN"     | 30
  july      | "JUL"     | 31
  august    | "AUG"     | 31
  september | "SEP"     | 30
  october   | "OCT"     | 31
  november  | "NOV"     | 30
  december  | "DEC"     | 31
}

// The number is kept as a number, so that EK29, EK029 and EK0029 are one flight. Flights sort by
// these fields in order.
pub type Flight {
  airline: (Character, Character),
  number: FlightNumber,
  suffix: Suffix,
  month: MonthIndex,
  day: Day,
}

type Character = Char where it is 'A'..='Z' | '0'..='9'
type FlightNumber = Int where 0 <= it <= 9999
type Suffix = Char where it is 'A'..='Z' | ' '
type MonthIndex = Int where 0 <= it <= 11
type Day = Int where 1 <= it <= 31

pub Flight is Ordered

const no_suffix = ' '

// Reads a flight that's written in capitals.
pub fn Flight.parse(word: Str) -> Flight? {
  (designator, rest) = word.cut('/')
  (month, day) = try parse_date(try rest)

  [first, second, .., last] = designator.bytes else return none
  if not is_airline(first, second) { return none }

  has_suffix = last is 'A'..='Z'
  digits = designator.bytes[2..designator.size - if has_suffix { 1 } else { 0 }]
  if digits.size > 4 { return none }

  Flight {
    airline: (Char(first), Char(second)),
    number: try FlightNumber.of(try digits.parse_digits(10)),
    suffix: if has_suffix { Char(last) } else { no_suffix },
    month,
    day,
  }
}

fn is_airline(first: u8, second: u8) -> Bool {
  [first, second].all(c => c is 'A'..='Z' | '0'..='9')
    and not (first.is_digit() and second.is_digit())
}

pub fn ends_with_date(word: Str) -> Bool {
  word.cut_last('/') is (_, some(date)) and parse_date(date) is not none
}

// Reads a date such as 08JAN. Returns the month's position, from 0, and the day.
fn parse_date(date: [u8]) -> (MonthIndex, Day)? {
  if date.size != 5 { return none }
  month = try Month.all.first_where(each_month => each_month.code.bytes == date[2..])
  day = try Int.of(try date[..2].parse_digits(10))
  if 1 <= day <= month.days { (Int(month), day) } else { none }
}

pub Flight is Shown {
  fn text(self) -> Text {
    claim never panics
    claim result.size <= 13

    suffix = if @suffix == no_suffix { "" } else { "{@suffix}" }
    date = "{@day.zero_pad(2)}{Month.all[@month].code}"
    "{@airline.0}{@airline.1}{@number.zero_pad(3)}{suffix}/{date}"
  }
}

pub fn flight_names(flights: [Flight]) -> Text {
  flights.sorted().map(flight => "{flight}").join(" and ")
}

// This is how the command line reads a flight.
pub Flight is FromText {
  misfit = "must be a flight and its date, such as EK202/07JAN"

  fn read(text: Str) -> Flight? { Flight.parse(text.upper_ascii()) }
}
