// The library's answers as text for people.

pub module

import time
import unicode
import ./crew { Role }
import ./plan { Name }
import ./readiness { Call, Due, Readiness, Standing }
import ./roster { Booking, Forecast }

pub fn of_readiness(readiness: Readiness) -> Text {
  verdict = if readiness.may_sail() { "may sail" } else { "may not sail" }
  var text = "{readiness.vessel} {verdict} at {time_text(readiness.departure)}.\n"
  text.add(manning_text(readiness, indent: ""))
  for due in readiness.due_before_departure() {
    text.add(due_text("Due before departure", due, readiness.departure))
  }

  for due in readiness.due_soon_after() {
    text.add(due_text("Due soon after", due, readiness.departure))
  }

  text
}

pub fn of_standings(standings: [Standing], departure: Moment) -> Text {
  rows: List<List<Text>> = standings.map(standing => [
    "  {standing.person}",
    "{standing.drill}{role_text(standing.role)}",
    match standing.lapses_at {
      none => "untrained"
      some(end) if end <= departure => "lapsed at {time_text(end)}"
      some(end) => "in date until {time_text(end)}"
    },
  ])

  "\nTraining\n{unicode.format_table(rows, [])}"
}

pub fn of_forecast(forecast: Forecast) -> Text {
  var text = "After {time_text(forecast.start)}: sailings {forecast.sailing_count}, "
    + "drills to hold {forecast.booking_count()}, stopped {forecast.stopped_count()}.\n"
  for sailing in forecast.sailings {
    readiness = sailing.readiness
    if sailing.is_stopped() {
      text.add("\nStopped: {readiness.vessel} at {time_text(readiness.departure)}\n")
      text.add(manning_text(readiness, indent: "  "))
    }

    for booking in sailing.bookings {
      text.add(booking_text(booking, readiness.vessel, readiness.departure))
    }
  }

  text
}

fn manning_text(readiness: Readiness, indent: Str) -> Text {
  var text = ""
  if readiness.crew_size == 0 { text.add("{indent}Nobody is aboard.\n") }
  for vacancy in readiness.vacancies {
    text.add(
      "{indent}Too few hold the duty {vacancy.duty}: {vacancy.holders} of {vacancy.needed}.\n"
    )
  }

  text
}

fn booking_text(booking: Booking, vessel: Name, departure: Moment) -> Text {
  rows: List<List<Text>> = calls_in_order(booking.due, departure)
    .map(call => ["  {call.person}", reason_text(call, booking.due, departure)])

  "\nHold before {vessel} sails at {time_text(departure)}: {booking.due.drill}\n"
    + "  Attend: {booking.attendees.join(", ")}\n{unicode.format_table(rows, [])}"
}

fn due_text(heading: Str, due: Due, departure: Moment) -> Text {
  rows: List<List<Text>> = calls_in_order(due, departure).map(call => [
    "  {call.person}",
    if call.deadline <= departure { "now" } else { "before {time_text(call.deadline)}" },
    reason_text(call, due, departure),
  ])

  "\n{heading}: {due.drill}\n{unicode.format_table(rows, [])}"
}

fn calls_in_order(due: Due, departure: Moment) -> List<Call> {
  due.calls.sorted_by(call => (max(call.deadline, departure), call.person[..]))
}

fn reason_text(call: Call, due: Due, departure: Moment) -> Text {
  match call.reason {
    :untrained(role) => "no training{role_text(role)} that counts here"
    :lapse(role) if call.deadline <= departure =>
      "training{role_text(role)} lapsed at {time_text(call.deadline)}"
    :lapse(role) => "training{role_text(role)} lapses then"
    :newcomer => "turnover: {due.turnover.newcomers.size} new out of {due.turnover.out_of}"
    :absentee => "turnover: missed the drill that it called for"
  }
}

fn role_text(role: Role) -> Text {
  match role {
    :hand => ""
    :duty(duty) => " as {duty}"
  }
}

fn time_text(at: Moment) -> Text { "{time.Timestamp.of(at)}" }
