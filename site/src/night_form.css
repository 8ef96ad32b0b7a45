.pair { --column-width: 8rem; --gap: 1rem }
