import unicode

// What a member calls a site, a list or an object.
pub type Name = Text
  where it.size <= 200, "must be at most 200 bytes",
    is_one_line(it), "must be one line that isn't blank"

fn is_one_line(name: Str) -> Bool {
  not unicode.trim(name).is_empty() and not name.chars.any(c => c.is_unsafe_to_print())
}
