.row-actions { --gap: .4rem; flex-wrap: nowrap; justify-content: end }
