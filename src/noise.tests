fn covered(pattern: Str, names: Str) -> Text {
  names.words().filter(name => covers(pattern, name)).join(" ")
}

test "a name is compared exactly" {
  expect covered("click", "click Click clic click_failed on_click click*") == "click"
  expect not covers("click ", "click")
}

test "a * at the end stands for any ending, or none" {
  expect covered("email_*", "email_sent email_ email_* email Email_sent no_email_sent")
    == "email_sent email_ email_*"
  expect covered("é*", "é été e è") == "é été"
  expect covered("*", "a * 界") == "a * 界"
}

test "a * anywhere else is an ordinary character" {
  expect covered("a*b", "a*b ab axb a*bc") == "a*b"
  expect covered("*b", "*b b ab") == "*b"
  expect covered("a**", "a a* a*b ab") == "a* a*b"
}
