// The tests in model/ compare both reports with slow models. These are cases that those never draw.
import ./helpers { desk_of, message, one_part_list }
import ./reader
import ./reconcile { reconcile }
import ./scans

test "a bag that's listed for three flights is disputed too" {
  body = [3, 1, 2].map(number => "ONWARD EK{number}/08JAN, 0176100001").join(",")
  expect report(desk_of([one_part_list(body)])) == """
    No bags are expected on any flight.

    Disputed: 1 bag
      0176100001 from EK202/07JAN, listed for EK001/08JAN and EK002/08JAN and EK003/08JAN

    Lists
      EK202/07JAN: complete

    """
}

test "counts have commas and an amendment's number doesn't, as in show" {
  input = one_part_list("0176100000/999 0176200000")
    + message("AMEND NO 1000", "1 LAST", "DELETE, 0176200000")
  log = scans.read_scans("LOAD EK510/08JAN 0176200000\n")
  expect loading_report(reconcile([reader.read_traffic(input)], log, none)) == """
    EK510/08JAN: hold, 0 of 0 loaded
      0176200000 query, amendment 1000 of EK202/07JAN is waiting

    Outstanding
      EK202/07JAN: complete
        amendments 1 to 999 are missing
        amendment 1000 is waiting
      1,000 unassigned bags

    """
}
