"""A toolbar whose Hebrew and English layouts have drifted apart."""


class Toolbar:
    def __init__(self, kit):
        self.logo = kit.image("logo.png")  # mirror: fixed

    def place_header(self, icon, title, gap):
        if self.is_rtl:
            icon.image = "arrow_back.png"
            icon.x = self.width - icon.width - 8
            title.text = "הגדרות"
            title.x = icon.x + icon.width + gap
            title.y = 4 + icon.y
            self.logo.x = 200
        else:
            icon.image = "arrow_back.png"
            icon.x = 8
            title.text = "Settings"
            title.x = icon.x + icon.width + gap
            title.y = icon.y + 4
            title.margin_right = 12
            self.logo.x = 200

    def place_tabs(self, tabs, gap):
        if self.is_rtl:
            x = self.width
            for tab in tabs:
                x -= tab.width
                tab.x = x
                x -= gap
        else:
            x = 0
            for tab in tabs:
                tab.x = x
                x += tab.width + gap
