test "each work has its own title" with Intl = messages.English {} {
  words = [
    "Astrolabe", "Herbal", "Nilometer", "Light", "Tales", "Psalter", "Sayings", "Accounts",
    "Remedies",
  ]
  expect words.size == Work.all.size
  for i, work in Work.all { expect say(title(work)).contains(words[i]) }
}
