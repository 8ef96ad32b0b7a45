// Phrases that the server and the page both use.

// As in "Bo, Cy and Di".
pub fn listed(names: [Text]) -> Text {
  if names.size < 2 { return names.join("") }
  "{names[..names.size - 1].join(", ")} and {names[names.size - 1]}"
}

expect listed(["Bo"]) == "Bo" and listed(["Bo", "Cy"]) == "Bo and Cy"
expect listed(["Bo", "Cy", "Di"]) == "Bo, Cy and Di"
