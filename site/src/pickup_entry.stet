// What someone has entered at the checkout, kept while they go back to the menu. A note may be
// about their health, so unlike the bag it's their account's, and goes when they sign out.
import json { Json }
import storage

// `name` is none for the account's name, and `time` is none for the soonest that there is.
pub data Entry { name: Text? = none, time: Moment? = none, note: Text = "" }
pub Entry is Json

live saved = storage.slot("pickup", Entry {})

pub live current = @saved.value

pub fn set_name(name: Str) { @saved.change(entry => entry.name = name) }
pub fn set_time(time: Moment?) { @saved.change(entry => entry.time = time) }
pub fn set_note(note: Str) { @saved.change(entry => entry.note = note) }
pub fn clear() { @saved.set(Entry {}) }
