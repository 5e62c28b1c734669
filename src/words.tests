expect pieces("setRTLMargin_x2→") == ["set", "RTL", "Margin", "_", "x", "2", "→"]
expect words("arrow-LEFT.png copyright") == ["arrow", "left", "png", "copyright"]
expect words("כפתור_שמאל") == ["כפתור", "שמאל"]

test "the pieces make up the text" (text: Text) { expect pieces(text).join("") == text }
