// What operators load. Records are only ever added, so loading one twice does no harm.
import error
import json { Json }
import time { Timestamp }
import server/http
import ./catalog { Name }

// Names a forecast's content, as a checksum does. The feed's ETag is made from it.
pub type Version = Text where is_token(it), "must be 1 to 128 letters, digits or any of -_.:+/="
pub type RequestId = Text where is_token(it), "must be 1 to 128 letters, digits or any of -_.:+/="

fn is_token(text: Str) -> Bool {
  1 <= text.size <= 128 and text.bytes.all(c => c.is_letter() or c.is_digit() or "-_.:+/=".has(c))
}

pub data Publication is Json { product: Name, at: Timestamp, version: Version, content: Text? }

pub type Status = Int where 100 <= it <= 599
pub type ByteCount = Int where 0 <= it <= 100_000_000_000

// How the agency answered a request.
pub data Answer { status: Status, bytes: ByteCount }

// Other writers wait while a batch is saved.
pub const max_batch = 10_000

// The options of a route that takes a batch, or a body as large as one.
pub fn large_body() -> http.Options { http.Options { max_body: 8 << 20, time_limit: 2m } }

pub data Loaded is Json { added: Int, already_loaded: Int }

// How far ahead of this server's clock the agency's other clocks may be.
pub const max_clock_skew = 5m

pub fn is_in_future(at: Moment, now: Moment) -> Bool { at > now + max_clock_skew }

pub fn invalid(field: Str, take reason: error.Sentence) -> error.Error {
  error.with_field(error.bad_request(reason, code: "invalid"), field)
}

pub fn contradiction(field: Str) -> error.Error {
  error.with_field(
    error.conflict("differs from what was loaded before", code: "contradiction"),
    field,
  )
}

// Many logs keep only whole seconds. With anything finer, a request just after a change could seem
// to have come just before it.
pub fn to_second(at: Moment) -> Moment {
  claim 0s <= at - result < 1s
  claim if at >= Moment.epoch() { result.micros() % 1_000_000 == 0 }

  at.round_down(1s)
}
