// One version of the timetable: its stops, its trips and the dates on which they run.
import time { Date }
import ./calendar { Calendar }
import ./clock { Time }
import ./numbering { Numbering }
import ./trips { Call }

pub data Stop { id: Text, name: Text }

// A route, by the name that riders see, in one of its two directions if the timetable says which.
pub data Line { route: Text, direction: Direction? }

pub type Direction = Int where 0 <= it <= 1

// A trip's id isn't kept, so nothing that's compared can depend on how trips are numbered.
pub data Trip { line: Line, service: Text, calls: List<Call> }

// The way from one stop to the next, each given by its position in a list of stops.
pub data Hop { from: Size, to: Size }

pub type Timetable {
  pub readonly calendar: Calendar,
  pub readonly stops: List<Stop>,
  pub trips: List<Trip>,
  // one for each trip with no row in stop_times.txt
  pub readonly services_of_empty_trips: List<Text>,
}
  claim @stops.all_distinct(stop => stop.id)

pub fn Timetable.new(
  take calendar: Calendar,
  take stops: List<Stop>,
  take trips: List<Trip>,
  take services_of_empty_trips: List<Text>,
) -> Timetable {
  proved require stops.all_distinct(stop => stop.id)

  Timetable { calendar, stops, trips, services_of_empty_trips }
}

pub type Event = departure | arrival

pub fn Event.time_of(self, call: Call) -> Time? {
  match self {
    :departure => call.departure
    :arrival => call.arrival
  }
}

// A chance to get on a bus of one line, or off it. The claims about whole timetables use these.
pub data Visit { event: Event, stop_id: Text, line: Line, moment: Time }

// Whether a trip that's listed for the date makes the visit, however far past 24:00 that is.
pub spec fn Timetable.lists(self, date: Date, visit: Visit, numbering: Numbering) -> Bool {
  any trip in @trips {
    @calendar.lists(trip.service, date) and any at, call in trip.calls {
      call.stop < @stops.size
        and @stops[call.stop].id == visit.stop_id
        and visit.line == numbering.line_at(trip, at, visit.event)
        and visit.is_made_by(call)
    }
  }
}

pub spec fn Visit.shares_stop_and_route(self, other: Visit) -> Bool {
  @stop_id == other.stop_id and @line.route == other.line.route
}

// Whether the call has the visit's time, leaving aside its stop and line.
pub spec fn Visit.is_made_by(self, call: Call) -> Bool {
  match @event {
    :departure => call.departure == @moment
    :arrival => call.arrival == @moment
  }
}
