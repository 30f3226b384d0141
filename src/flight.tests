import ./helpers { flight }

test "a flight is printed as it's usually written" {
  word = each("EK510/08JAN", "6E1402/29FEB", "G9001A/31DEC")
  expect "{flight(word)}" == word
}

test "a flight reads back as it's written" (written: Flight) {
  is_real = written.day <= Month.all[written.month].days
    and not (written.airline.0.is_digit() and written.airline.1.is_digit())
  expect Flight.parse("{written}") == if is_real { written } else { none }
}

test "leading zeros don't make another flight" {
  expect flight(each("EK29/08JAN", "EK0029/08JAN")) == flight("EK029/08JAN")
}

test "another day or suffix is another flight, and sorts later" {
  later = each("EK029/09JAN", "EK029/01FEB", "EK029A/08JAN", "EK1000/01JAN", "QR001/01JAN")
  expect flight("EK029/08JAN") < flight(later)
}

test "a garbled flight is refused" {
  designator = each("", "E", "EK", "EKA", "EK12345", "12345", "E?510", "EK5A0", "EK+10", "ÉK510")
  expect Flight.parse("{designator}/08JAN") is none
}

test "a date that doesn't exist is refused" {
  date = each("", "/", "/8JAN", "/00JAN", "/30FEB", "/31APR", "/08JAM", "/08JAN27", "/0ÉAN")
  expect Flight.parse("EK510{date}") is none
}

test "every day of a leap year is a date, and they sort as the calendar does" {
  var dates = List<Flight>()
  for at, month in "JAN FEB MAR APR MAY JUN JUL AUG SEP OCT NOV DEC".words().list() {
    days = [31, 29, 31, 30, 31, 30, 31, 31, 30, 31, 30, 31][at]
    for day in 1..=days { dates.push(flight("EK510/{day.zero_pad(2)}{month}")) }
    expect Flight.parse("EK510/{days + 1}{month}") is none
  }

  expect dates.is_sorted()
}
