// Keeps a landholder from listing one paddock twice. Each listing has a calendar of its own, so two
// for the same ground could put two owners on it.
import calls
import unicode
import ../share/listing { Listing }

// `others` is the rest of the landholder's listings.
pub fn check_offer(offered: Listing, others: [Listing]) {
  ground = ground_of(offered)
  if others.any(other => ground_of(other) == ground) { fail already_listed() }
}

// An earlier release could save two listings for the same ground. Either may be respelled, so long
// as a page still tells the two apart.
pub fn check_edit(saved: Listing, edited: Listing, others: [Listing]) {
  if ground_of(edited) != ground_of(saved) { return check_offer(edited, others) }
  reading = reading_of(edited)
  if others.any(other => reading_of(other) == reading) { fail already_listed() }
}

// The name and the location, without capitals or spaces.
fn ground_of(listed: Listing) -> List<Text> {
  [listed.name, listed.location].map(text => unicode.name_key(unicode.words(text).join("")))
}

// How they read on a page, which shows a run of spaces as one. Capitals don't count here either.
fn reading_of(listed: Listing) -> List<Text> {
  [listed.name, listed.location].map(text => unicode.name_key(unicode.words(text).join(" ")))
}

fn already_listed() -> calls.CallError {
  calls.invalid("You already have this paddock. Edit that one instead.", field: "name")
}
