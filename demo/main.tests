import system { FakeLog, FakeStdout }

test "the demo compares the censuses, and keeps the two Islands apart" {
  var stdout = FakeStdout.new()
  code = with Console = edit stdout, Log = FakeLog.new() { main() }
  expect code == 0
  expect stdout.out.utf8_lossy() == """
    Records for Docks, as drawn in 2021:
      2011 Harbor: 1200, exact
      2021 Docks: 1350, exact
    Records for Hill, as drawn in 2021:
      2011 North: 3000, overlapping
      2021 Hill: 1900, exact
    Records for Island, as drawn in 2021:
      2021 Island: 400, exact
    From 2011 to 2021:
      Harbor (1200) became Docks (1350)
      North (3000) became Hill + Vale (3500)
      East + West (1500) became Center (1450)
      Island (90) is gone
      Island (400) is new
    With a third census:
    Census  Districts             People              Ground  Change

    2011    Harbor                1200
    2021    Docks                 1350                same    150
    2031    Docks                 no count for Docks  same

    2011    North + East + West   4500
    2021    Hill + Vale + Center  4950                same    450
    2031    Hill + Center         4900                same    -50

    2011    Island                90
    2021    none                  0                   lost
    2031    none                  0                   same

    2011    none                  0
    2021    Island                400                 gained
    2031    Island                650                 same    250

    """
}
