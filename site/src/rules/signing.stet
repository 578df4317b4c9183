// What a new exception has to say. One that's already saved stays valid, however short.
import ./candidate { Exception }
import ./words { letter_count, read_words }

pub const min_reason_letters = 10

pub type NewException = Exception
  where letter_count(it.reason) >= min_reason_letters and letter_count(it.signed_by) >= 1

pub fn read_exception(reason: Str, signed_by: Str) -> NewException? {
  // The type refuses what's too short, and nothing else is refused or altered.
  claim if read_words(reason) is some(why) and read_words(signed_by) is some(name) {
    (result is some(written) and written.reason == why and written.signed_by == name)
      == (letter_count(why) >= 10 and letter_count(name) >= 1)
  }

  NewException.of(Exception {
    reason: try read_words(reason),
    signed_by: try read_words(signed_by),
  })
}
