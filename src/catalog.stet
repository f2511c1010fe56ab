// How products and keys are named, and the kinds of product.
import json { Json }

// A name has only one spelling, so a path and a log line can't disagree about what they refer to.
pub type Name = Text where is_name(it), "must be 1 to 64 of a-z, 0-9, - and _"

fn is_name(text: Str) -> Bool {
  1 <= text.size <= 64 and text.bytes.all(c => c is 'a'..='z' | '0'..='9' | '-' | '_')
}

// A product's kind decides how long a wasteful key keeps it.
pub type Kind = severe_warning | essential | standard
pub Kind is Json

pub data Product { kind: Kind }
