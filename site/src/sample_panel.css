.row { flex-wrap: nowrap; --gap: 1rem }
