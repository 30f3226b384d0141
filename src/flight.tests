import ./helpers { flight }

test "a flight is printed as it's usually written" {
  word = each("EK510/08JAN", "6E1402/29FEB", "G9001A/31DEC")
  expect "{flight(word)}" == word
}

test "a flight reads back as it's written" (written: Flight) {
  is_real = written.day <= Month.all[written.month].days
    and not (written.airline.0.is_digit() and written.airline.1.is_digit())
  expect Flight.parse("{written}") == if is_real { written } else { none }
}

test "leading zeros don't make another flight" {
  expect flight(each("EK29/08JAN", "EK0029/08JAN")) == flight("EK029/08JAN")
}

test "another day or suffix is another flight, and sorts later" {
  later = each("EK029/09JAN", "EK029/01FEB", "EK029A/08JAN", "EK1000/01JAN", "QR001/01JAN")
  expect flight("EK029/08JAN") < flight(later)
}

test "a garbled flight is refused" {
  designator = each("", "E", "EK", "EKA", "EK12345", "12345", "E?510", "EK5A0", "EK+10", "ÉK510")
  expect Flight.parse("{designator}/08JAN") is none
}

test "a date that doesn't exist is refused" {
  date = each("", "/", "/8JAN", "/00JAN", "/30FEB", "/31APR", "/08JAM", "/08JAN27", "/0ÉAN")
  expect Flight.parse("EK510{date}") is none
}
