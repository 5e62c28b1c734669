// Finds what the names that no word explains hold, such as `edge` in `edge = icon.right + gap`.
