// Runs a search to its end, and returns the text of all its lines.
pub fn run_to_end(edit search: any Lister) -> Text {
  var text = ""
  while not search.is_finished() { text.add(search.next_lines().text) }
  text
}
