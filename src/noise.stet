// Says which actions the user has asked to ignore.

// A * at the end of a pattern stands for any ending, or none. Elsewhere it's an ordinary character.
pub fn covers(pattern: Str, name: Str) -> Bool {
  spec last = pattern.size - 1
  claim result
    == if last >= 0 and pattern[last] == '*' {
      name.size >= last and every at in 0..last { name[at] == pattern[at] }
    } else {
      name == pattern
    }

  if pattern.strip_suffix("*") is some(start) { name.starts_with(start) } else { name == pattern }
}

pub fn is_ignored(name: Str, ignored: [Text]) -> Bool {
  claim result == any pattern in ignored { covers(pattern, name) }

  ignored.any(pattern => covers(pattern, name))
}
