test "the check on a generated level refuses a text that's any other level, or none" {
  text = "piece\n#E\n#.\nfloor\n##G#\n####\nstart 0 0\nsolution E\n"
  file = level_file.parse(text)
  expect reads_as(text, file)

  (part, slip) = each(
    ("#E\n#.", "#E\n##"),
    ("#E", "#U"),
    ("####", "###."),
    ("G#", "#G"),
    ("0 0", "1 0"),
    ("n E", "n W"),
    ("solution E", ""),
    ("floor", ""),
  )

  expect not reads_as(text.replace(part, slip), file)
}
