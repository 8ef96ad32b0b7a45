.host { --gap: .5rem }
