icon.x = 8
icon.image = "arrow_back.png"
title.x = icon.x + icon.width + gap
title.margin_left = 12
if self.is_rtl:
    icon.x = self.width - icon.width - 8
    title.x = self.width - title.x
    title.margin_right = 12
