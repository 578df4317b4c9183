// Jobs exactly as older versions of the page saved them. They all have to go on opening.

// The sample, from before offers were remembered.
pub const saved_before_remembered_offers: Str = embed "before_remembered_offers.json"

// The sample, from just before there were bookings.
pub const saved_before_bookings: Str = embed "before_bookings.json"

// From before names that look alike were one person's. Hana Sato was renamed to Maya Okafor with
// two spaces. Ann Lee is booked at 10:00 in each job, and has two spaces in the second.
pub const saved_before_lookalikes: Str = embed "before_lookalikes.json"
