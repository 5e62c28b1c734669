# Opposites, two to a line. Words match in any case, and quoted ones only match a whole string.
left right
back forward
ltr rtl
english hebrew
"en" "he"
west east
nw ne
sw se
ljust rjust
topleft topright
midleft midright
bottomleft bottomright
"w" "e"
← →
⇐ ⇒
⇦ ⇨
⟵ ⟶
↖ ↗
↙ ↘
↩ ↪
⬅ ➡
◀ ▶
◁ ▷
◂ ▸
◄ ►

# What a test may call each direction, as in `if self.is_rtl` or `if language == "he"`.
ltr: ltr left_to_right english en
rtl: rtl right_to_left hebrew he iw

# The word that a name ends with says how its value is mirrored.
position: x cx centerx
edge: left right
offset: dx vx sign
vertical: y dy vy cy centery top bottom baseline vertical
flag: ltr rtl flip flipped mirrored

# These change the meaning of the words above, as in margin_left, offset.x and mouse_x.
distance: margin margins padding paddings pad gap spacing inset insets indent border radius
distance: width w height size scale style css
shift: offset shift delta translate translation velocity speed direction
point: center centre mid middle anchor point mouse pointer cursor touch click event
filler: pos position coord edge start end min max get set

# What the code may call the width that positions are mirrored in. The first that it uses counts.
container: container.width container_width self.container.width self.container_width
container: parent.width parent_width self.parent.width self.parent().width
container: screen.width screen.get_width() screen_width self.screen_width SCREEN_WIDTH
container: window.width window_width WINDOW_WIDTH page.width page_width canvas.width canvas_width
container: total_width self.width WIDTH W width

# Names for the values that a function takes, or that a tuple holds.
values: move x y
values: move_to x y
values: moveTo x y
values: translate dx dy
values: setGeometry x y width height
values: Rect x y width height
values: QRect x y width height
values: setContentsMargins margin_left margin_top margin_right margin_bottom
values: pos x y
values: position x y
values: offset dx dy
values: padx pad_left pad_right
values: topleft left_edge top
values: top_left left_edge top
values: midleft left_edge centery
values: mid_left left_edge centery
values: bottomleft left_edge bottom
values: bottom_left left_edge bottom
values: midtop center_x top
values: center center_x centery
values: midbottom center_x bottom

# Names that keep their words, along with their opposites.
keep: rtl is_rtl _is_rtl isRtl isRTL IS_RTL use_rtl set_rtl setRtl
keep: is_hebrew isHebrew go_back goBack back_button backButton

# Items that stay where they are, as in "fixed: logo".
fixed:
