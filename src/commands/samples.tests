// Messages that several of the files here use, as does main.tests.
import ../helpers { message, one_part_list }

// A list in three parts, whose first hands a heading on to the others.
pub const first_part = """
  LIST EK202/07JAN PART 1
  ONWARD EK600/08JAN
  0176100001/2
  ONWARD EK510/08JAN
  END PART 1

  """

pub fn second_part() -> Text { message("LIST", "2", "0176100009") }

pub fn last_part() -> Text {
  message("LIST", "3 LAST", "0176100010, ONWARD EK600/08JAN, 0176100003")
}

// That list's first amendment.
pub fn reroute() -> Text {
  message("AMEND NO 1", "1 LAST", "REROUTE EK510/08JAN, 0176100002")
}

pub const two_bags = one_part_list("ONWARD EK510/08JAN, 0176100001/2")
