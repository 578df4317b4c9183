// What a new exception has to say. One that's already saved stays valid, however short.
import ./candidate { Exception }
import ./words { letter_count, read_words }

pub const min_reason_letters = 10

pub type NewException = Exception
  where letter_count(it.reason) >= min_reason_letters and letter_count(it.signed_by) >= 1

pub fn read_exception(reason: Str, signed_by: Str) -> NewException? {
  claim if result is some(written) {
    letter_count(written.reason) >= 10 and letter_count(written.signed_by) >= 1
  }

  NewException.of(Exception {
    reason: try read_words(reason),
    signed_by: try read_words(signed_by),
  })
}
