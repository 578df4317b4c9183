// What the page says when the rules refuse a change.
import ../rules/job { NamedBooking, Refusal }

pub table explain(refusal: Refusal) -> Text {
  :not_found               => "That's no longer here. It may have been removed in another tab."
  :unrated_skill           => "That would leave an offer with a required skill unrated, and no exception."
  :too_many_offers         => "That would leave more offers than openings."
  :no_offer_to_accept      => "Make an offer first. Only then can it be accepted."
  :has_left                => "They've dropped out, so bring them back first."
  :already_added           => "That candidate has already been added."
  :already_excepted        => "Someone has already signed an exception for that skill."
  :name_taken              => "That name is already on the list."
  :has_scorecards          => "Their name is on scorecards, so mark them as away instead."
  :empty_scorecard         => "Rate at least one skill."
  :clash(other)            => "That overlaps {describe(other)}."
  :already_booked          => "They already have a booking for one of those skills."
  :cannot_be_interviewed   => "They've been hired or have dropped out, so they can't be booked."
  :cannot_ask              => "That interviewer can't be asked about all of those skills."
  :has_bookings            => "They have bookings, so cancel those or give them to someone else first."
  :name_taken_in(title)    => "Someone else in {title} already has that name."
  :would_double_book(a, b) => "That name would make one person of two whose bookings overlap: {describe(a)}, and {describe(b)}. Move or cancel one first."
}

fn describe(it: NamedBooking) -> Text {
  "{it.interviewer} with {it.candidate} for {it.job}, on {it.booking.when()}"
}
