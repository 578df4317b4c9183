// Changes to the bookings of the job that's showing. Each returns whether it was made.
import ../rules/booking { Booking, BookingId }
import ../rules/schedule
import ./workspace

// Why `save` would be refused, if it would.
pub fn objection(booking: Booking) -> Text? {
  workspace.objection(job => schedule.book(edit job, booking))
}

pub fn save(booking: Booking) -> Bool {
  workspace.change("Booked for {booking.when()}.", job => schedule.book(edit job, booking))
}

pub fn cancel(id: BookingId) -> ignorable Bool {
  workspace.change("The booking was cancelled.", job => job.cancel_booking(id))
}
