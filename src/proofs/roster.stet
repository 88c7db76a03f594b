// Lemmas for the roster's claims.
part of roster

proof fn hours_only_add_up(entries: [Entry], done: Int, name: Text, day: Int) {
  require 0 <= done <= entries.size

  claim if every entry in entries { entry.hours >= 0 } {
    hours_on(entries[..done], name, day) <= hours_on(entries, name, day)
  }
}
