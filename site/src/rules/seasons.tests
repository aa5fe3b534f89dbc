import time

fn share_on(date: Str, hemisphere: Hemisphere) -> Int {
  summer_share((time.Date.parse(date) else panic("not a date")).day_number(), hemisphere)
}

test "July is summer in the north, and winter in the south" {
  for year in [1970, 2027, 2028, 2400] {
    expect share_on("{year}-07-10", :north) == 100 and share_on("{year}-01-10", :north) == 0
    expect share_on("{year}-07-10", :south) == 0 and share_on("{year}-01-10", :south) == 100
  }
}

test "the days 91 before and after the peak are halfway" {
  expect share_on("2027-04-10", :north) == 50 and share_on("2027-10-09", :north) == 50
}

test "the season never jumps from one day to the next" (day: Day, hemisphere: Hemisphere) {
  expect (summer_share(day + 1, hemisphere) - summer_share(day, hemisphere)).abs() <= 1
}

expect blend(100, 200, 25) == 175

expect [10, 100, 190, 280].map(day => quarter_of(day, :north))
  == [:winter, :spring, :summer, :autumn]

expect quarter_of(100, :south) == :autumn
