// Builds small GTFS feeds for other tests.
import time { Date }
import ./clock
import ./gtfs { Files }
import ./service_day { ServiceDay }

// The 4th and the 11th are Mondays.
pub fn january(day: Int) -> Date { Date.of(2027, 1, day) else panic("January has that day") }

pub fn gtfs_time(seconds: Int) -> Text {
  "{seconds / 3600}:{(seconds / 60 % 60).zero_pad(2)}:{(seconds % 60).zero_pad(2)}"
}

pub fn hours_and_minutes(minute: Int) -> Text { "{minute / 60}:{(minute % 60).zero_pad(2)}" }

// Each trip is written as "5 mon a=7:00 b=7:10", or with a direction as "5/1 mon …". The services
// mon and tue run on those days in January 2027. The stops are a, b and c, and the routes are
// 5 and 9, with any others that a trip names.
pub fn feed(trips: [Text], first_trip_id: Int = 0) -> Files {
  var files = Files {
    stops: "stop_id,stop_name\na,Ash\nb,Birch\nc,Cedar\n",
    routes: "route_id,route_short_name\nr5,5\nr9,9\n",
    trips: "trip_id,route_id,direction_id,service_id\n",
    stop_times: "trip_id,stop_sequence,stop_id,arrival_time,departure_time\n",
    calendar: """
      service_id,monday,tuesday,wednesday,thursday,friday,saturday,sunday,start_date,end_date
      mon,1,0,0,0,0,0,0,20270101,20270131
      tue,0,1,0,0,0,0,0,20270101,20270131
      """,
  }

  for at, trip in trips {
    id = first_trip_id + at
    words = trip.words().list()
    (route, direction) = words[0].cut('/')
    if not files.routes.contains("\nr{route},") { files.routes.add("r{route},{route}\n") }
    files.trips.add("{id},r{route},{direction else ""},{words[1]}\n")
    for sequence, call in words[2..] {
      (stop, some(moment)) = call.cut('=') else panic("a call is written as a=7:00")
      if not files.stops.contains("\n{stop},") { files.stops.add("{stop},\n") }
      files.stop_times.add("{id},{sequence},{stop},{moment}:00,{moment}:00\n")
    }
  }

  files
}

// The service jan runs only on 2027-01-11, and mar only on 2027-03-08.
pub fn seasonal_feed(trips: [Text]) -> Files {
  calendar_dates = "service_id,date,exception_type\njan,20270111,1\nmar,20270308,1\n"
  Files { ..feed(trips), calendar_dates }
}

// The route leaves Ash at each of `departures`, as in "6:00 7:00", and reaches Birch in 10 minutes.
pub fn ash_to_birch(route: Str, departures: Str) -> List<Text> {
  departures.words().map(leaves => {
    seconds = clock.parse_time("{leaves}:00") else panic("a departure is written as 6:00")
    "{route} mon a={leaves} b={hours_and_minutes(seconds / 60 + 10)}"
  })
}

pub fn monday(trips: [Text]) -> ServiceDay { ServiceDay.of(gtfs.parse(feed(trips)), january(11)) }
