// Two kinds of body that ask for nothing. A write that can't be undone takes one, so that a body
// such as {"dry_run": true} is refused, and not ignored. Callers can tell the two apart, so neither
// can replace the other:
//
//     The body is       EmptyObject                      EmptyObjectOrNoBody
//     {}                accepted                         accepted
//     left out          400                              accepted
//     anything else     400, which says what's wrong     400, "a value is invalid"
import json { Json }
import server/http

// A cancel takes this.
pub data EmptyObject is Json {}

// A shut-out and a request for a token take this. It's read as text, since the library refuses a
// JSON body that's left out.
pub type EmptyObjectOrNoBody = http.TextBody where it.text.is_empty() or is_empty_object(it.text)

// try_decode skips a record's unknown fields, so any object would pass for an empty record. A Map
// keeps them all. Its values could have any type, since a field either fails to decode or is there.
fn is_empty_object(body: Str) -> Bool {
  json.try_decode<Map<Text, Bool>>(body) is some(fields) and fields.is_empty()
}
