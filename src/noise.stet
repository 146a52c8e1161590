// Says which actions the user has asked to ignore.

// A * at the end of a pattern stands for any ending, or none. Elsewhere it's an ordinary character.
pub fn covers(pattern: Str, name: Str) -> Bool {
  if pattern.strip_suffix("*") is some(start) { name.starts_with(start) } else { name == pattern }
}

pub fn is_ignored(name: Str, ignored: [Text]) -> Bool {
  ignored.any(pattern => covers(pattern, name))
}
