pub const one_name: [Str] = [
  "Zoë Lee",
  "ZOË LEE",
  "Zoe\u{308} Lee",
  " Zoë  Lee ",
  "Zoë\u{a0}Lee",
  "Zoë\nLee",
  "Zo\u{ad}ë \u{200b} Lee\u{1}",
]

expect one_name.all(name => key(name) == key("Zoë Lee"))
expect ["Zoe Lee", "ZoëLee", "Zoë Lee 2", "Zoë Lee."].all(name => key(name) != key("Zoë Lee"))
