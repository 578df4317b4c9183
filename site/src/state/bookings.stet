// Changes to the bookings of the job that's showing.
import ../rules/booking { Booking, BookingId }
import ../rules/candidate { CandidateId }
import ../rules/schedule
import ./shown
import ./workspace

// Why `save` would be refused, if it would.
pub fn objection(booking: Booking) -> Text? {
  workspace.objection(job => schedule.book(edit job, booking))
}

pub fn save(booking: Booking) -> Bool {
  workspace.change("Booked for {booking.when()}.", job => schedule.book(edit job, booking))
}

pub fn cancel(id: BookingId) -> ignorable Bool {
  workspace.change("The booking was cancelled.", job => job.cancel_booking(id))
}

// Adds to the news of a change that's about to cancel all of this candidate's bookings.
pub fn with_cancellations(news: Str, id: CandidateId) -> Text {
  count = shown.job.map(job => job.bookings.count(it => it.candidate == id)) else 0
  if count == 0 { return news }
  "{news} {count.with_noun("booking was", "bookings were")} cancelled."
}
