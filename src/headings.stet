// Decides which of a file's headings a name stands for.
import unicode

// A heading, or a name to look for among headings.
pub type Name { pub readonly spelling: Text, loose: Text }

// "User ID", "userId" and "user_id" get the same loose form.
pub fn Name.new(text: Str) -> Name {
  letters = unicode.split_where(text, char => char == '_' or char.is_space()).join("")
  Name { spelling: unicode.trim(text), loose: unicode.name_key(letters) }
}

// Databases mark their own columns this way, as with a row's `_id` beside a person's `id`.
fn Name.is_internal(self) -> Bool { @spelling.starts_with("_") }

// Returns the positions of the name's columns, in the order in which a row tries them. A name
// `is_given` if it came from an option.
pub fn columns(header: [Name], name: Name, is_given: Bool) -> List<Int> {
  // A column that the user names exactly is the only one that's read, wherever it is.
  claim if is_given and header.has(name) {
    every at: Int {
      result.has(at) == (0 <= at < header.size and header[at] == name)
    }
  }

  // A name is found just when some heading matches it, and no other heading is ever read.
  claim result.is_empty() == header.all(heading => heading.loose != name.loose)
  claim every at in result { 0 <= at < header.size and header[at].loose == name.loose }

  if is_given and header.has(name) { return positions_where(header, heading => heading == name) }
  var found = positions_where(header, heading => heading.loose == name.loose)
  if found.any(at => not header[at].is_internal()) {
    found.retain(at => not header[at].is_internal())
  }

  found.sort_by(at => header[at] != name)
  found
}

fn positions_where(header: [Name], is_wanted: fn(Name) -> Bool) -> List<Int> {
  var found = List<Int>()
  for at, heading in header {
    invariant every done in 0..at {
      if is_wanted(header[done]) { found.has(done) }
    }

    if is_wanted(heading) { found.push(at) }
  }

  found
}
