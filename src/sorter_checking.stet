// What the sorter checks as it runs. Each panic here means that a rule was about to be broken.
part of sorter

// The tail of the last wagon in a siding, or else its buffer stop, and when that wagon stopped.
data LineEnd { position: Int, since: Int = 0 }

// Takes the cars through the yard again in the train's order, now that they've all stopped. It
// works the switches by their clearances, and lines the cars up by the books.
fn Sorter.check_burst(edit self) {
  if not @findings.is_empty() { panic("every hold ends as its stiff wagon stops") }

  first_car = @books.first_car()
  edit sections = @sections[..]
  for car, booking in @books.bookings {
    stop = @cars[@cars[car].leader].cut.course
    front = stop.position - @cars[car].setback
    for link in @links[@cars[car].first_link..] {
      edit section = sections[link.track]
      ahead = max(replace(edit section.last_checked, first_car + car) - first_car, nobody)
      if ahead != link.before { panic("wagons come to each switch and siding in order") }
      if front <= section.end { break }

      way = section.side_toward(booking.siding)
      section.lever.request(way, link.clearance, is_first: ahead == nobody)
      if section.lever.side != way { panic("a switch isn't thrown without a clearance") }
    }

    edit line_end = @line_ends[booking.siding]
    if front != line_end.position or stop.at < line_end.since {
      panic("wagons stop in order, each against the last")
    }

    line_end = LineEnd { position: front - booking.wagon.length(), since: stop.at }
  }
}

// A clearance is only safe if no cut beats the top speed. So wherever a cut's course changes, it
// mustn't be so fast that it would do that by the end of its leader's track, even with no friction.
inline fn Sorter.check_speed(self, leader: Int, course: Course) {
  section = @sections[@cars[leader].track]
  at_end = course.speed * course.speed + 2 * section.pull * (section.end - course.position)
  if at_end > section.lever.top_speed * section.lever.top_speed { route.too_fast() }
}
