// Decides which of a file's headings a name stands for.
import unicode

// A heading, or a name to look for among headings.
pub type Name { pub readonly spelling: Text, loose: Text }

// "User ID", "userId" and "user_id" get the same loose form.
pub fn Name.new(text: Str) -> Name {
  letters = unicode.split_where(text, char => char == '_' or char.is_space()).join("")
  Name { spelling: unicode.trim(text), loose: unicode.name_key(letters) }
}

pub fn Name.matches(self, other: Name) -> Bool { @loose == other.loose }

// Databases mark their own columns this way, as with a row's `_id` beside a person's `id`.
fn Name.is_internal(self) -> Bool { @spelling.starts_with("_") }

// A column that the user names exactly is the only one that's read, wherever it is.
spec fn honors_option(tried: [Int], header: [Name], name: Name, is_given: Bool) -> Bool {
  if is_given and header.has(name) {
    every at: Int {
      tried.has(at) == (0 <= at < header.size and header[at] == name)
    }
  }
}

// Otherwise, every heading that matches is tried, unless it begins with an underscore.
spec fn loses_no_spelling(tried: [Int], header: [Name], name: Name, is_given: Bool) -> Bool {
  if not (is_given and header.has(name)) {
    every at, heading in header {
      if heading.loose == name.loose and not heading.spelling.starts_with("_") { tried.has(at) }
    }
  }
}

// Returns the positions of the name's columns, in the order in which a row tries them. A name
// `is_given` if it came from an option.
pub fn column_positions(header: [Name], name: Name, is_given: Bool) -> List<Int> {
  claim honors_option(result, header, name, is_given)
  claim loses_no_spelling(result, header, name, is_given)

  // A name is found just when some heading matches it, and no other heading is ever read.
  claim result.is_empty() == header.all(heading => heading.loose != name.loose)
  claim every at in result { 0 <= at < header.size and header[at].loose == name.loose }

  if is_given and header.has(name) { return positions_where(header, heading => heading == name) }
  var found = positions_where(header, heading => heading.matches(name))
  if found.any(at => not header[at].is_internal()) {
    found.retain(at => not header[at].is_internal())
  }

  found.sort_by(at => header[at] != name)
  found
}

// Does the same for a JSON line's keys. A line may leave a key out, so one that begins with an
// underscore doesn't stand in for it.
pub fn key_positions(keys: [Name], name: Name, is_given: Bool) -> List<Int> {
  claim honors_option(result, keys, name, is_given)
  claim loses_no_spelling(result, keys, name, is_given)

  var found = column_positions(keys, name, is_given)
  found.retain(at => keys[at] == name or not keys[at].is_internal())
  found
}

fn positions_where(header: [Name], is_wanted: fn(Name) -> Bool) -> List<Int> {
  var found = List<Int>()
  for at, heading in header {
    invariant every done in 0..at {
      if is_wanted(header[done]) { found.has(done) }
    }

    if is_wanted(heading) { found.push(at) }
  }

  found
}
