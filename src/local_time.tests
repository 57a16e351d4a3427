import tzdata
import ./office { minute, new_york }

// All but `at` are in UTC.
fn next_in_new_york(at: Str, now: Str) -> Text {
  (clocks, moment) = (tzdata.load(new_york) else never, time.parse(now) else never)
  found = still_ahead(clocks, clocks.to_local(moment).date, minute(at), moment) else return "never"
  zone.format("%H:%M", found)
}

expect next_in_new_york("12:15", "2027-03-01T17:14:59.999Z") == "17:15"
expect next_in_new_york("12:15", "2027-03-01T17:15:00Z") == "never"

// The clocks skip 02:30 on March 14, and show 01:30 twice on November 7.
expect next_in_new_york("02:30", "2027-03-14T06:00:00Z") == "never"
expect next_in_new_york("01:30", "2027-11-07T05:00:00Z") == "05:30"
expect next_in_new_york("01:30", "2027-11-07T06:00:00Z") == "06:30"
