import server/scenarios { CommandResult, run_command }

const good = "if rtl:\n  margin_right = 8\nelse:\n  margin_left = 8\n"

const bad =
  "if rtl:\n  icon.x = 8\n  gap = 5\n  dx = 1\nelse:\n  icon.x = 8\n  gap = 4\n  pad_left = 2\n"

fn with_tool(scene: fn()) {
  files = [
    ("app/good.py", good),
    ("app/deep/good.py", good),
    ("app/notes.txt", bad),
    ("app/.venv/bad.py", bad),
    ("bad.py", bad),
    ("broken.py", "ok()\nif rtl\n"),
    ("lonely.py", "if rtl: flip()\n"),
    ("pages.py", "if rtl: show('next')\nelse: show('prev')\n"),
    ("pages.table", "prev next\n"),
    ("broken.table", "prev next\nfirst\n"),
  ]
  scenarios.run(main, autostart: false, files: files.map(x => (x.0, x.1.bytes)), scene)
}

test "each kind of problem is reported with what was expected" with scenarios {
  with_tool(() => {
    stdout = """
      bad.py:2: this wasn't mirrored
        ltr:      icon.x = 8  # line 6
        rtl:      icon.x = 8
        expected: icon.x = width - icon.width - 8
      bad.py:3: the branches disagree
        ltr:      gap = 4  # line 7
        rtl:      gap = 5
        expected: gap = 4
      bad.py:4: this has no counterpart in the left-to-right branch at line 6
        found:    dx = 1
        expected: dx = -1
      bad.py:8: this has no counterpart in the right-to-left branch at line 1
        found:    pad_left = 2
        expected: pad_right = 2
      4 problems in 1 pair of branches, in 1 file.

      """
    expect run_command("bad.py") == CommandResult { exit_code: 1, stdout }
  })
}

test "a statement in the wrong place is told why that matters" with scenarios {
  with_tool(() => {
    scenarios.write_file(
      "order.py",
      """
        if rtl:
          a.x = width - a.width
          a.width = 5
          if hidden: return
          draw()
        else:
          a.x = 0
          a.width = 5
          draw()
          if hidden: return
        """,
    )
    stdout = """
      order.py:2: this places an item by a.width, so it has to come after that's set
        ltr:      a.x = 0  # line 7
        rtl:      a.x = width - a.width
      order.py:5: this comes in another order, so it may be skipped in just one branch
        ltr:      draw()  # line 9
        rtl:      draw()
      2 problems in 1 pair of branches, in 1 file.

      """
    expect run_command("order.py") == CommandResult { exit_code: 1, stdout }
  })
}

test "a folder's own Python files are checked" with scenarios {
  with_tool(() => {
    expect run_command("app")
      == CommandResult { stdout: "0 problems in 2 pairs of branches, in 2 files.\n" }
  })
}

test "a branch that has no other gets a note, and isn't a problem" with scenarios {
  with_tool(() => {
    stdout = "lonely.py:1: note: only one direction has a branch here, so it wasn't compared\n"
      + "0 problems in 0 pairs of branches, in 1 file.\n"
    expect run_command("lonely.py") == CommandResult { stdout }
  })
}

test "a file that can't be checked fails the run, and the others are still checked" with scenarios {
  with_tool(() => {
    expect run_command("broken.py gone.py app/good.py") == CommandResult {
      exit_code: 2,
      stdout: "0 problems in 1 pair of branches, in 1 file. 2 more couldn't be checked.\n",
      stderr: "mirror-check: broken.py:2: expected ':'\nmirror-check: gone.py: no such file or folder\n",
    }
  })
}

test "a table adds opposites, and a mistake in it stops the run" with scenarios {
  with_tool(() => {
    expect run_command("pages.py").exit_code == 1
    expect run_command("--table pages.table pages.py").exit_code == 0
    expect run_command("--table broken.table pages.py") == CommandResult {
      exit_code: 2,
      stderr: "mirror-check: broken.table:2: expected two opposites, or a heading such as fixed:\n",
    }

    expect run_command("--print-table").stdout.bytes == default_table
    expect run_command("").exit_code == 2
  })
}

test "a table may name a call's item as well as its x" with scenarios {
  with_tool(() => {
    scenarios.write_file("put.table", "values: put item x y")
    scenarios.write_file("put.py", "if rtl: put(a, width - a.width - 8, 0)\nelse: put(a, 8, 0)")
    expect run_command("--table put.table put.py").exit_code == 0
    scenarios.write_file("put.py", "if rtl: put(a, width - 8, a.width)\nelse: put(a, 8, a.width)")
    expect run_command("--table put.table put.py").exit_code == 1
  })
}

// The Hebrew loop steps back by a tab's width, places it, and then steps past the gap. The English
// one places it and takes one step. Each has these lines after the one that places it.
fn check_tabs(rtl: [Str], ltr: [Str], after: Str = "") -> CommandResult {
  code = """
    def place(self, tabs, gap):
        if self.is_rtl:
            x = self.width
            for tab in tabs:
                x -= tab.width
                tab.x = x
    {in_loop(rtl)}            x -= gap
        else:
            x = 0
            for tab in tabs:
                tab.x = x
    {in_loop(ltr)}            x += tab.width + gap
        {after}
    """
  check_code(code)
}

fn in_loop(lines: [Str]) -> Text { lines.map(line => "            {line}\n").join("") }

const clean = "0 problems in 1 pair of branches, in 1 file.\n"

fn one_problem(lines: Str) -> CommandResult {
  CommandResult { exit_code: 1, stdout: "{lines}\n1 problem in 1 pair of branches, in 1 file.\n" }
}

test "a correct row of tabs passes, whatever stands between its steps" with scenarios {
  with_tool(() => {
    expect check_tabs(
      ["if tab.selected:", "    tab.margin_right = 3"],
      ["if tab.selected:", "    tab.margin_left = 3"],
    ) == CommandResult { stdout: clean }
    expect check_tabs(
      [
        "seen[tab.name] = tab",
        `tab.style["margin-right"] = 3`,
        `tab.clock = "right"  # mirror: fixed`,
        `tab.font = "David"  # mirror: ignore`,
        "for dot in tab.dots:",
        "    dot.y = 4",
      ],
      [
        "seen[tab.name] = tab",
        `tab.style["margin-left"] = 3`,
        `tab.clock = "right"`,
        `tab.font = "Arial"`,
        "for dot in tab.dots:",
        "    dot.y = 4",
      ],
    ) == CommandResult { stdout: clean }
  })
}

test "a line between the steps is judged by the value that x has there" with scenarios {
  with_tool(() => {
    ltr = ["if tab.selected:", "    line.x = x"]
    expect check_tabs(["if tab.selected:", "    line.x = x + tab.width - line.width"], ltr)
      == CommandResult { stdout: clean }
    expect check_tabs(["if tab.selected:", "    line.x = x - line.width"], ltr) == one_problem("""
      tabs.py:8: the branches disagree
        ltr:      line.x = x  # line 15
        rtl:      line.x = x - line.width
        expected: line.x = x + tab.width - line.width
      """)
  })
}

test "one mistake between the steps is one problem" with scenarios {
  with_tool(() => {
    expect check_tabs(["tab.margin_left = 3"], ["tab.margin_left = 3"]) == one_problem("""
      tabs.py:7: this wasn't mirrored
        ltr:      tab.margin_left = 3  # line 13
        rtl:      tab.margin_left = 3
        expected: tab.margin_right = 3
      """)

    arrow = ["if tab.selected:", `    tab.icon = "arrow_back.png"`]
    expect check_tabs(arrow, arrow) == one_problem("""
      tabs.py:8: this wasn't mirrored
        ltr:      tab.icon = "arrow_back.png"  # line 15
        rtl:      tab.icon = "arrow_back.png"
        expected: tab.icon = "arrow_forward.png"
      """)
    expect check_tabs([], ["tab.margin_left = 3"]) == one_problem("""
      tabs.py:12: this has no counterpart in the right-to-left branch at line 4
        found:    tab.margin_left = 3
        expected: tab.margin_right = 3
      """)
  })
}

test "steps that a continue comes between are reported as they're written" with scenarios {
  with_tool(() => {
    skip = ["if tab.floating:", "    continue"]
    stdout = """
      tabs.py:5: the branches disagree
        ltr:      x += tab.width + gap  # line 16
        rtl:      x -= tab.width
        expected: x -= tab.width + gap
      tabs.py:6: this wasn't mirrored
        ltr:      tab.x = x  # line 13
        rtl:      tab.x = x
        expected: tab.x = x - tab.width
      tabs.py:6: this comes in another order, so x has another value here
        ltr:      tab.x = x  # line 13
        rtl:      tab.x = x
      tabs.py:9: this has no counterpart in the left-to-right branch at line 12
        found:    x -= gap
        expected: x += gap
      4 problems in 1 pair of branches, in 1 file.

      """
    expect check_tabs(skip, skip) == CommandResult { exit_code: 1, stdout }
  })
}

test "a run that the disk fails never passes for a clean one" with scenarios {
  with_tool(() => {
    scenarios.write_file("app/deep/bad.py", bad)
    var done = CommandResult {}
    simulate(only: [:error], () => { done = run_command("app") })
    is_whole = done.stdout.ends_with("4 problems in 3 pairs of branches, in 3 files.\n")
    expect done.exit_code == if is_whole { 1 } else { 2 }
  })
}

const until_full = """
  def until_full(self, tabs, gap):
      if self.is_rtl:
          x = self.width
          for tab in tabs:
              x -= tab.width
              if x < 0:
                  break
              tab.x = x
              x -= gap
      else:
          x = 0
          for tab in tabs:
              if x + tab.width > self.width:
                  break
              tab.x = x
              x += tab.width + gap

  """

fn check_code(code: Str) -> CommandResult {
  scenarios.write_file("tabs.py", code)
  run_command("tabs.py")
}

test "a row that stops early is only reported for its mistakes" with scenarios {
  with_tool(() => {
    all_fit = until_full.replace("break", "return False") + "    return True\n"
    expect check_code(until_full) == CommandResult { stdout: clean }
    expect check_code(all_fit) == CommandResult { stdout: clean }
    expect check_code(until_full.replace("x < 0", "x < 8")) == one_problem("""
      tabs.py:6: the branches disagree
        ltr:      if x + tab.width > self.width:  # line 13
        rtl:      if x < 8:
        expected: if x < 0:
      """)
  })
}

test "a break only spoils the steps if x is read afterward" with scenarios {
  with_tool(() => {
    (stop, skip) = (["if tab.last:", "    break"], ["if tab.last:", "    continue"])
    expect check_tabs(stop, stop, after: "self.update()") == CommandResult { stdout: clean }
    expect check_tabs(stop, stop, after: "self.caret.center_x = x") == check_tabs(skip, skip)
  })
}

test "a separator at the wrong edge of a tab is found" with scenarios {
  with_tool(() => {
    ltr = ["draw_separator(x)", "draw(tab, x)"]
    expect check_tabs(["draw_separator(x + tab.width)", "draw(tab, x)"], ltr)
      == CommandResult { stdout: clean }
    expect check_tabs(ltr, ltr) == one_problem("""
      tabs.py:7: this wasn't mirrored
        ltr:      draw_separator(x)  # line 14
        rtl:      draw_separator(x)
        expected: draw_separator(x + tab.width)
      """)
  })
}

test "a call that takes x and returns the next one is mirrored by itself" with scenarios {
  with_tool(() => {
    code = """
      def heading(self, words):
          if self.is_rtl:
              x = self.width - 8
              for word in words:
                  x = draw_ltr(word, x)
          else:
              x = 8
              for word in words:
                  x = draw_ltr(word, x)

      def body(self, words):
          if self.is_rtl:
              x = self.width - 8
              for word in words:
                  x = draw_rtl(word, x)
          else:
              x = 8
              for word in words:
                  x = draw_ltr(word, x)
      """
    stdout = """
      text.py:5: this wasn't mirrored
        ltr:      x = draw_ltr(word, x)  # line 9
        rtl:      x = draw_ltr(word, x)
        expected: x = draw_rtl(word, x)
      1 problem in 2 pairs of branches, in 1 file.

      """
    scenarios.write_file("text.py", code)
    expect run_command("text.py") == CommandResult { exit_code: 1, stdout }
  })
}

test "an element of a list of positions is mirrored" with scenarios {
  with_tool(() => {
    code = """
      def columns(self, col_x, row_y, icon):
          if self.is_rtl:
              col_x[0] = self.width - 8
              col_x[1] = 120
              row_y[0] = 4
              icon.x = col_x[0] - icon.width
          else:
              col_x[0] = 8
              col_x[1] = 120
              row_y[0] = 4
              icon.x = col_x[0]
      """
    stdout = """
      grid.py:4: this wasn't mirrored
        ltr:      col_x[1] = 120  # line 9
        rtl:      col_x[1] = 120
        expected: col_x[1] = self.width - 120
      1 problem in 1 pair of branches, in 1 file.

      """
    scenarios.write_file("grid.py", code)
    expect run_command("grid.py") == CommandResult { exit_code: 1, stdout }
  })
}

test "an arrow that's the default of both functions is found" with scenarios {
  with_tool(() => {
    code = """
      def place_ltr(self, arrow="←", side="left", x=0):
          self.icon.text = arrow
          self.icon.pack(side=side)

      def place_rtl(self, arrow="←", side="right", x=0):
          self.icon.text = arrow
          self.icon.pack(side=side)
      """
    stdout = """
      bar.py:5: this wasn't mirrored
        ltr:      arrow = "←"  # line 1
        rtl:      arrow = "←"
        expected: arrow = "→"
      1 problem in 1 pair of branches, in 1 file.

      """
    scenarios.write_file("bar.py", code)
    expect run_command("bar.py") == CommandResult { exit_code: 1, stdout }
  })
}

test "a position that's scaled, or counted by a range, gets a note" with scenarios {
  with_tool(() => {
    code = """
      def ruler(self, icon):
          if self.is_rtl:
              icon.x *= 2
              icon.y *= 2
              for x in range(self.width - 8, self.width - 99, -10):
                  tick(x)
          else:
              icon.x *= 2
              icon.y *= 2
              for x in range(8, 99, 10):
                  tick(x)
      """
    stdout = """
      ruler.py:3: note: there's no telling how this position is mirrored, so it wasn't compared
      ruler.py:5: note: there's no telling how this position is mirrored, so it wasn't compared
      0 problems in 1 pair of branches, in 1 file.

      """
    scenarios.write_file("ruler.py", code)
    expect run_command("ruler.py") == CommandResult { stdout }
  })
}

test "a line that's too large has its file refused, and no other" with scenarios {
  with_tool(() => {
    scenarios.write_file("odd.py", "if rtl: f()\nelse: gap = 1" + " * (a + b)".repeat(18))
    expect run_command("odd.py app/good.py") == CommandResult {
      exit_code: 2,
      stdout: "0 problems in 1 pair of branches, in 1 file. 1 more couldn't be checked.\n",
      stderr: "mirror-check: odd.py:2: this line is too large once it's multiplied out\n",
    }
  })
}

test "an override's forgotten arrow and wrong position are found" with scenarios {
  with_tool(() => {
    code = """
      def header(self, icon, title, gap):
          icon.x = 8
          icon.y = 4
          icon.image = "arrow_back.png"
          title.x = icon.x + icon.width + gap
          if self.is_rtl:
              icon.x = self.width - 8
              title.x = icon.x - gap - title.width
      """
    stdout = """
      header.py:4: this has no counterpart in the right-to-left branch at line 6
        found:    icon.image = "arrow_back.png"
        expected: icon.image = "arrow_forward.png"
      header.py:7: the branches disagree
        ltr:      icon.x = 8  # line 2
        rtl:      icon.x = self.width - 8
        expected: icon.x = self.width - icon.width - 8
      2 problems in 1 pair of branches, in 1 file.

      """
    scenarios.write_file("header.py", code)
    expect run_command("header.py") == CommandResult { exit_code: 1, stdout }
  })
}

test "an override for left to right is judged by its defaults too" with scenarios {
  with_tool(() => {
    code = """
      def header(self, icon):
          icon.x = self.width - icon.width - 8
          icon.arrow = "→"
          if not self.is_rtl:
              icon.x = 9
      """
    stdout = """
      hebrew_first.py:3: this has no counterpart in the left-to-right branch at line 4
        found:    icon.arrow = "→"
        expected: icon.arrow = "←"
      hebrew_first.py:5: the branches disagree
        rtl:      icon.x = self.width - icon.width - 8  # line 2
        ltr:      icon.x = 9
        expected: icon.x = 8
      2 problems in 1 pair of branches, in 1 file.

      """
    scenarios.write_file("hebrew_first.py", code)
    expect run_command("hebrew_first.py") == CommandResult { exit_code: 1, stdout }
  })
}

test "a new value, a flip and a swap all pass" with scenarios {
  with_tool(() => {
    code = """
      def header(self, icon, title, gap):
          icon.x = 8
          icon.y = 4
          icon.image = "arrow_back.png"
          title.text = "Settings"
          title.x = icon.x + icon.width + gap
          if self.is_rtl:
              icon.x = self.width - icon.width - 8
              title.x = self.width - title.x - title.width
              title.text = "הגדרות"
          title.margin_left = 12
          title.margin_right = 4
          title.offset_x = 2
          if self.is_rtl:
              icon.image = "arrow_forward.png"
              title.margin_left, title.margin_right = title.margin_right, title.margin_left
              title.offset_x *= -1

      def strip(self, tabs, gap):
          x = 0
          for tab in tabs:
              tab.x = x
              x += tab.width + gap
              if self.is_rtl:
                  tab.x = self.width - tab.x
                  tab.x -= tab.width
      """
    stdout = """
      0 problems in 2 pairs of branches, in 1 file.

      """
    scenarios.write_file("good.py", code)
    expect run_command("good.py") == CommandResult { stdout }
  })
}

test "a default that's worked out from a flipped one is forgotten, and a helper isn't"
    with scenarios {
  with_tool(() => {
    code = """
      def caret(self, text):
          x = 8
          self.caret_x = x + 4
          align = "left"
          if self.is_rtl:
              x = self.width - x
          draw(text, x, align)

      def badge(self, icon):
          x = 8
          icon.x = x
          if self.is_rtl:
              icon.x = self.width - x - icon.width
      """
    stdout = """
      caret.py:3: this has no counterpart in the right-to-left branch at line 5
        found:    self.caret_x = x + 4
        expected: self.caret_x = x - 4
      caret.py:4: this has no counterpart in the right-to-left branch at line 5
        found:    align = "left"
        expected: align = "right"
      2 problems in 2 pairs of branches, in 1 file.

      """
    scenarios.write_file("caret.py", code)
    expect run_command("caret.py") == CommandResult { exit_code: 1, stdout }
  })
}

test "a flip is judged even with no default" with scenarios {
  with_tool(() => {
    code = """
      def flip_all(self, items):
          self.title.x = 8
          if self.is_rtl:
              for item in items:
                  item.x = self.width - item.x

      def to_screen(self, x, dx):
          if self.is_rtl:
              x = self.width - x
              dx = -dx
          return x + dx
      """
    stdout = """
      flips.py:5: this doesn't flip to the mirror image
        found:    item.x = self.width - item.x
        expected: item.x = self.width - item.width - item.x
      1 problem in 2 pairs of branches, in 1 file.

      """
    scenarios.write_file("flips.py", code)
    expect run_command("flips.py") == CommandResult { exit_code: 1, stdout }
  })
}

test "a margin stays until it's undone" with scenarios {
  with_tool(() => {
    code = """
      def left_over(self, box):
          box.margin_left = 12
          if self.is_rtl:
              box.margin_right = 12

      def half_swapped(self, box):
          box.margin_left = 12
          box.margin_right = 4
          if self.is_rtl:
              box.margin_left = box.margin_right
              box.margin_right = box.margin_left

      def undone(self, box, icon):
          box.margin_left = 12
          icon.left = 8
          if self.is_rtl:
              box.margin_left = 0
              box.margin_right = 12
              icon.right = self.width - 8
      """
    stdout = """
      margins.py:2: this isn't undone in the right-to-left branch at line 3
        found:    box.margin_left = 12
        expected: box.margin_left = 0
      margins.py:11: the branches disagree
        ltr:      box.margin_left = 12  # line 7
        rtl:      box.margin_right = box.margin_left
        expected: box.margin_right = 12
      2 problems in 3 pairs of branches, in 1 file.

      """
    scenarios.write_file("margins.py", code)
    expect run_command("margins.py") == CommandResult { exit_code: 1, stdout }
  })
}

test "a call replaces a default, and may leave out what needs no mirroring" with scenarios {
  with_tool(() => {
    code = """
      def row(self, label, title, icon):
          label.config(text="Name", anchor="w")
          label.config(state="normal")
          title.setAlignment(Qt.AlignLeft)
          icon.move(8, 4)
          if self.is_rtl:
              label.config(anchor="e")
              icon.move(self.width - icon.width - 8, 4)

      def line(self, words, gap):
          if self.is_rtl:
              x = self.width
              for word in words:
                  x = draw_rtl(word, x) - gap
          else:
              x = 0
              for word in words:
                  x = draw_ltr(word, x) + gap
      """
    stdout = """
      calls.py:4: this has no counterpart in the right-to-left branch at line 6
        found:    title.setAlignment(Qt.AlignLeft)
        expected: title.setAlignment(Qt.AlignRight)
      1 problem in 2 pairs of branches, in 1 file.

      """
    scenarios.write_file("calls.py", code)
    expect run_command("calls.py") == CommandResult { exit_code: 1, stdout }
  })
}

test "marks skip defaults, and a line that only one direction has gets a note" with scenarios {
  with_tool(() => {
    code = """
      def label(self, logo, clock, icon, item):
          logo.x = 200  # mirror: fixed
          clock.align = "left"  # mirror: ignore
          text = item.name
          icon.x = 8
          if self.is_rtl:
              icon.x = self.width - icon.width - 8
              text = get_display(text)
              self.font = "David"
          return text

      def start(self, icon):
          icon.x = 8
          if self.is_rtl:
              load_fonts()
      """
    stdout = """
      notes.py:8: note: only one direction has this line, so it wasn't compared
      notes.py:9: note: only one direction has this line, so it wasn't compared
      notes.py:14: note: only one direction has a branch here, so it wasn't compared
      0 problems in 1 pair of branches, in 1 file.

      """
    scenarios.write_file("notes.py", code)
    expect run_command("notes.py") == CommandResult { stdout }
  })
}

test "a style whose left and right have traded places passes" with scenarios {
  with_tool(() => {
    code = """
      def row(self):
          if self.is_rtl:
              self.setStyleSheet("padding: 0 4px 0 12px")
          else:
              self.setStyleSheet("padding: 0 12px 0 4px")

      def card(self):
          if self.is_rtl:
              self.setStyleSheet("QFrame \{ border-width: 1px 4px 3px 2px; border-color: red gray blue green; text-align: right; }")
          else:
              self.setStyleSheet("QFrame \{ border-width: 1px 2px 3px 4px; border-color: red green blue gray; text-align: left; }")

      def even(self):
          if self.is_rtl:
              self.setStyleSheet("margin: 2px 8px 6px 8px")
          else:
              self.setStyleSheet("margin: 2px 8px 6px 8px")
      """
    stdout = """
      0 problems in 3 pairs of branches, in 1 file.

      """
    scenarios.write_file("good.py", code)
    expect run_command("good.py") == CommandResult { stdout }
  })
}

test "a style's four values that were copied are reported" with scenarios {
  with_tool(() => {
    code = """
      def row(self):
          if self.is_rtl:
              self.setStyleSheet("padding: 0 12px 0 4px")
          else:
              self.setStyleSheet("padding: 0 12px 0 4px")
      """
    stdout = """
      copy.py:3: this wasn't mirrored
        ltr:      self.setStyleSheet("padding: 0 12px 0 4px")  # line 5
        rtl:      self.setStyleSheet("padding: 0 12px 0 4px")
        expected: self.setStyleSheet("padding: 0 4px 0 12px")
      1 problem in 1 pair of branches, in 1 file.

      """
    scenarios.write_file("copy.py", code)
    expect run_command("copy.py") == CommandResult { exit_code: 1, stdout }
  })
}

test "the expected style keeps its spacing, and its words turn" with scenarios {
  with_tool(() => {
    code = """
      def label(self):
          if self.is_rtl:
              self.setStyleSheet("QLabel \{text-align: right; margin:1px  2px 3px -4px;color: red}")
          else:
              self.setStyleSheet("QLabel \{text-align: left; margin:1px  2px 3px -4px;color: red}")
      """
    stdout = """
      half.py:3: the branches disagree
        ltr:      self.setStyleSheet("QLabel \{text-align: left; margin:1px  2px 3px -4px;color: red}")  # line 5
        rtl:      self.setStyleSheet("QLabel \{text-align: right; margin:1px  2px 3px -4px;color: red}")
        expected: self.setStyleSheet("QLabel \{text-align: right; margin:1px  -4px 3px 2px;color: red}")
      1 problem in 1 pair of branches, in 1 file.

      """
    scenarios.write_file("half.py", code)
    expect run_command("half.py") == CommandResult { exit_code: 1, stdout }
  })
}

test "what's in parentheses is one value, and !important stays last" with scenarios {
  with_tool(() => {
    code = """
      def box(self):
          if self.is_rtl:
              self.setStyleSheet("margin: 0 calc(1em + 2px) 0 auto !important; border-color: red rgb(0, 0, 0) red blue")
          else:
              self.setStyleSheet("margin: 0 calc(1em + 2px) 0 auto !important; border-color: red rgb(0, 0, 0) red blue")
      """
    stdout = """
      whole.py:3: this wasn't mirrored
        ltr:      self.setStyleSheet("margin: 0 calc(1em + 2px) 0 auto !important; border-color: red rgb(0, 0, 0) red blue")  # line 5
        rtl:      self.setStyleSheet("margin: 0 calc(1em + 2px) 0 auto !important; border-color: red rgb(0, 0, 0) red blue")
        expected: self.setStyleSheet("margin: 0 auto 0 calc(1em + 2px) !important; border-color: red blue red rgb(0, 0, 0)")
      1 problem in 1 pair of branches, in 1 file.

      """
    scenarios.write_file("whole.py", code)
    expect run_command("whole.py") == CommandResult { exit_code: 1, stdout }
  })
}

test "an override has to replace a style's four values" with scenarios {
  with_tool(() => {
    code = """
      def forgot(self, label):
          label.css = "padding: 0 12px 0 4px"
          label.align = "left"
          if self.is_rtl:
              label.align = "right"

      def replaced(self, label):
          label.setStyleSheet('''
              QLabel \{
                  padding: 0 12px 0 4px;
              }''')
          if self.is_rtl:
              label.setStyleSheet('''
              QLabel \{
                  padding: 0 4px 0 12px;
              }''')
      """
    stdout = """
      override.py:2: this has no counterpart in the right-to-left branch at line 4
        found:    label.css = "padding: 0 12px 0 4px"
        expected: label.css = "padding: 0 4px 0 12px"
      1 problem in 2 pairs of branches, in 1 file.

      """
    scenarios.write_file("override.py", code)
    expect run_command("override.py") == CommandResult { exit_code: 1, stdout }
  })
}

test "other counts, placeholders and bare values are compared as written" with scenarios {
  with_tool(() => {
    code = """
      def few(self):
          if self.is_rtl:
              self.setStyleSheet("margin: 1px 2px 3px; padding: 4px 8px; border: 1px solid red")
          else:
              self.setStyleSheet("margin: 1px 2px 3px; padding: 4px 8px; border: 1px solid red")

      def field(self):
          if self.is_rtl:
              self.setStyleSheet(f"padding: 0 \{gap}px 0 4px")
          else:
              self.setStyleSheet(f"padding: 0 \{gap}px 0 4px")

      def percent(self):
          if self.is_rtl:
              self.setStyleSheet("padding: 0 %dpx 0 4px" % gap)
          else:
              self.setStyleSheet("padding: 0 %dpx 0 4px" % gap)

      def bare(self):
          if self.is_rtl:
              self.frame.configure(padding="3 3 12 6")
          else:
              self.frame.configure(padding="3 3 12 6")
      """
    stdout = """
      0 problems in 4 pairs of branches, in 1 file.

      """
    scenarios.write_file("same.py", code)
    expect run_command("same.py") == CommandResult { stdout }
  })
}

test "an item called w is mirrored, and so is any whose x and width are used" with scenarios {
  with_tool(() => {
    code = """
      def copied(self, width):
          if self.is_rtl:
              w.x = 8
              for w in widgets:
                  w.x += 8
          else:
              w.x = 8
              for w in widgets:
                  w.x += 8

      def row(self, width):
          if self.is_rtl:
              x = width - 8
              for w in tabs:
                  x -= w.width
                  w.x = x
                  x -= gap
          else:
              x = 8
              for w in tabs:
                  w.x = x
                  x += w.width + gap

      def items(self, width):
          if self.is_rtl:
              w.right = width - 8
              focus_border.x = width - focus_border.width - 8
              week_start.x = width - week_start.width - 8
          else:
              w.left = 8
              focus_border.x = 8
              week_start.x = 8

      def others(self, width):
          if self.is_rtl:
              shadow_offset.x = -2
              icon_size.x = 16
              el.style.right = 8
              el.style.width = 40
          else:
              shadow_offset.x = 2
              icon_size.x = 16
              el.style.left = 8
              el.style.width = 40
      """
    stdout = """
      names.py:3: this wasn't mirrored
        ltr:      w.x = 8  # line 7
        rtl:      w.x = 8
        expected: w.x = width - w.width - 8
      names.py:5: this wasn't mirrored
        ltr:      w.x += 8  # line 9
        rtl:      w.x += 8
        expected: w.x -= 8
      2 problems in 4 pairs of branches, in 1 file.

      """
    scenarios.write_file("names.py", code)
    expect run_command("names.py") == CommandResult { exit_code: 1, stdout }
  })
}

test "a position stays one through rounding, a choice, an average or a call" with scenarios {
  with_tool(() => {
    code = """
      def rounded(self, width):
          if self.is_rtl:
              icon.right = math.floor(label.left - 4)
          else:
              icon.left = math.ceil(label.right + 4)

      def floated(self, width):
          if self.is_rtl:
              icon.right = float(label.left - 4)
          else:
              icon.left = float(label.right + 4)

      def after_all(self, width):
          if self.is_rtl:
              icon.right = min(k.left for k in kids) - 4
          else:
              icon.left = max(k.right for k in kids) + 4

      def after_both(self, width):
          if self.is_rtl:
              icon.right = min([a.left, b.left]) - 4
          else:
              icon.left = max([a.right, b.right]) + 4

      def corner(self, width):
          if self.is_rtl:
              icon.right = b.topleft[0] - 4
          else:
              icon.left = b.topright[0] + 4

      def average(self, width):
          if self.is_rtl:
              icon.right = (b.right + c.right + d.right) // 3
          else:
              icon.left = (b.left + c.left + d.left) // 3

      def either(self, width):
          if self.is_rtl:
              icon.right = a.left or b.left - 4
          else:
              icon.left = a.right or b.right + 4

      def between(self, width):
          if self.is_rtl:
              icon.right = lerp(a.left, b.left, t)
          else:
              icon.left = lerp(a.right, b.right, t)

      def distance(self, width):
          if self.is_rtl:
              icon.right = width - math.ceil(gap / 2)
          else:
              icon.left = math.ceil(gap / 2)

      def widest(self, width):
          if self.is_rtl:
              icon.right = width - max(k.width for k in kids)
          else:
              icon.left = max(k.width for k in kids)
      """
    stdout = """
      0 problems in 10 pairs of branches, in 1 file.

      """
    scenarios.write_file("once.py", code)
    expect run_command("once.py") == CommandResult { stdout }
  })
}

test "a position that's mirrored twice is reported" with scenarios {
  with_tool(() => {
    code = """
      def corner(self, width):
          if self.is_rtl:
              icon.right = width - b.topleft[0] - 4
          else:
              icon.left = b.topright[0] + 4

      def between(self, width):
          if self.is_rtl:
              icon.right = width - lerp(a.left, b.left, t)
          else:
              icon.left = lerp(a.right, b.right, t)
      """
    stdout = """
      twice.py:3: the branches disagree
        ltr:      icon.left = b.topright[0] + 4  # line 5
        rtl:      icon.right = width - b.topleft[0] - 4
        expected: icon.right = b.topleft[0] - 4
      twice.py:9: the branches disagree
        ltr:      icon.left = lerp(a.right, b.right, t)  # line 11
        rtl:      icon.right = width - lerp(a.left, b.left, t)
        expected: icon.right = lerp(a.left, b.left, t)
      2 problems in 2 pairs of branches, in 1 file.

      """
    scenarios.write_file("twice.py", code)
    expect run_command("twice.py") == CommandResult { exit_code: 1, stdout }
  })
}

test "a loop may draw at (x, y), and before its step" with scenarios {
  with_tool(() => {
    code = """
      def wrong_start(self, width):
          if self.is_rtl:
              x = 8
              for t in tabs:
                  x -= t.width
                  screen.blit(t.image, (x, y))
                  x -= gap
          else:
              x = 8
              for t in tabs:
                  screen.blit(t.image, (x, y))
                  x += t.width + gap

      def blit(self, width):
          if self.is_rtl:
              x = width - 8
              for t in tabs:
                  x -= t.width
                  screen.blit(t.image, (x, y))
                  x -= gap
          else:
              x = 8
              for t in tabs:
                  screen.blit(t.image, (x, y))
                  x += t.width + gap

      def text(self, width):
          if self.is_rtl:
              x = width - 8
              for t in tabs:
                  x -= t.width
                  draw.text((x, y), t)
                  x -= gap
          else:
              x = 8
              for t in tabs:
                  draw.text((x, y), t)
                  x += t.width + gap

      def listed(self, width):
          if self.is_rtl:
              x = width - 8
              for t in tabs:
                  x -= t.width
                  out.append((t, x))
                  x -= gap
          else:
              x = 8
              for t in tabs:
                  out.append((t, x))
                  x += t.width + gap

      def whole(self, width):
          if self.is_rtl:
              x = width - 8
              for t in tabs:
                  screen.blit(t.image, (x - t.width, y))
                  x -= t.width + gap
          else:
              x = 8
              for t in tabs:
                  screen.blit(t.image, (x, y))
                  x += t.width + gap

      def flat(self, width):
          if self.is_rtl:
              x = width - 8
              for t in tabs:
                  screen.blit(t.image, x - t.width, y)
                  x -= t.width + gap
          else:
              x = 8
              for t in tabs:
                  screen.blit(t.image, x, y)
                  x += t.width + gap
      """
    stdout = """
      loops.py:3: this wasn't mirrored
        ltr:      x = 8  # line 9
        rtl:      x = 8
        expected: x = width - 8
      1 problem in 6 pairs of branches, in 1 file.

      """
    scenarios.write_file("loops.py", code)
    expect run_command("loops.py") == CommandResult { exit_code: 1, stdout }
  })
}

test "a width that's a call keeps its parentheses, and an item moves by its own" with scenarios {
  with_tool(() => {
    code = """
      def qt(self):
          if self.is_rtl:
              icon.move(self.width() - 40, 4)
          else:
              icon.move(self.width() - 40, 4)

      def game(self, screen):
          if self.is_rtl:
              x = screen.get_width() - 40
          else:
              x = screen.get_width() - 40

      def beside(self):
          if self.is_rtl:
              icon.move(label.x() - label.width - 4, 4)
          else:
              icon.move(label.x() + label.width() + 4, 4)

      def mended(self):
          if self.is_rtl:
              icon.move(label.x() - icon.width() - 4, 4)
          else:
              icon.move(label.x() + label.width() + 4, 4)
      """
    stdout = """
      methods.py:3: this wasn't mirrored
        ltr:      icon.move(self.width() - 40, 4)  # line 5
        rtl:      icon.move(self.width() - 40, 4)
        expected: icon.move(40, 4)
      methods.py:9: this wasn't mirrored
        ltr:      x = screen.get_width() - 40  # line 11
        rtl:      x = screen.get_width() - 40
        expected: x = 40
      methods.py:15: the branches disagree
        ltr:      icon.move(label.x() + label.width() + 4, 4)  # line 17
        rtl:      icon.move(label.x() - label.width - 4, 4)
        expected: icon.move(label.x() - icon.width() - 4, 4)
      3 problems in 4 pairs of branches, in 1 file.

      """
    scenarios.write_file("methods.py", code)
    expect run_command("methods.py") == CommandResult { exit_code: 1, stdout }
  })
}

test "a comment on a line by itself is a mark only if it begins with one" with scenarios {
  with_tool(() => {
    code = """
      def dead(self, width):
          if self.is_rtl:
              icon.x = 8
              # debug()  # mirror: ignore
          else:
              icon.x = 8

      def prose(self, width):
          # To skip a line, end it with "# mirror: ignore".
          if self.is_rtl:
              icon.x = 8
          else:
              icon.x = 8

      def old(self, width):
          if self.is_rtl:
              # logo.x = 8  # mirror: fixed
              icon.x = 8
          else:
              icon.x = 8

      def marked(self, width):
          if self.is_rtl:
              a.x = 8  # noqa  # mirror: ignore
              # mirror: fixed, as the brand asks
              b.x = 9
          else:
              a.x = 8
              b.x = 9
      """
    stdout = """
      comments.py:3: this wasn't mirrored
        ltr:      icon.x = 8  # line 6
        rtl:      icon.x = 8
        expected: icon.x = width - icon.width - 8
      comments.py:11: this wasn't mirrored
        ltr:      icon.x = 8  # line 13
        rtl:      icon.x = 8
        expected: icon.x = width - icon.width - 8
      comments.py:18: this wasn't mirrored
        ltr:      icon.x = 8  # line 20
        rtl:      icon.x = 8
        expected: icon.x = width - icon.width - 8
      3 problems in 4 pairs of branches, in 1 file.

      """
    scenarios.write_file("comments.py", code)
    expect run_command("comments.py") == CommandResult { exit_code: 1, stdout }
  })
}

test "self.x is a point where a loop steps it, and otherwise an item's left edge" with scenarios {
  with_tool(() => {
    code = """
      def cursor(self):
          if self.is_rtl:
              self.x = self.width - 8
              for t in tabs:
                  self.x -= t.width
                  t.x = self.x
                  self.x -= gap
          else:
              self.x = 8
              for t in tabs:
                  t.x = self.x
                  self.x += t.width + gap

      def child(self):
          if self.is_rtl:
              c.x = self.x + self.width - c.width - 8
          else:
              c.x = self.x + 8

      def sprite(self, width):
          if self.is_rtl:
              self.x = width - self.width - 8
          else:
              self.x = 8
      """
    stdout = """
      0 problems in 3 pairs of branches, in 1 file.

      """
    scenarios.write_file("loops.py", code)
    expect run_command("loops.py") == CommandResult { stdout }
  })
}

test "flags that are added turn, and so does a corner that names its side first" with scenarios {
  with_tool(() => {
    code = """
      def copied(self):
          if self.is_rtl:
              a.setAlignment(Qt.AlignLeft + Qt.AlignTop)
              b.anchor = Anchor.LEFT_TOP
          else:
              a.setAlignment(Qt.AlignLeft + Qt.AlignTop)
              b.anchor = Anchor.LEFT_TOP

      def turned(self):
          if self.is_rtl:
              a.setAlignment(Qt.AlignRight + Qt.AlignTop)
              b.anchor = Anchor.RIGHT_TOP
          else:
              a.setAlignment(Qt.AlignLeft + Qt.AlignTop)
              b.anchor = Anchor.LEFT_TOP
      """
    stdout = """
      flags.py:3: this wasn't mirrored
        ltr:      a.setAlignment(Qt.AlignLeft + Qt.AlignTop)  # line 6
        rtl:      a.setAlignment(Qt.AlignLeft + Qt.AlignTop)
        expected: a.setAlignment(Qt.AlignRight + Qt.AlignTop)
      flags.py:4: this wasn't mirrored
        ltr:      b.anchor = Anchor.LEFT_TOP  # line 7
        rtl:      b.anchor = Anchor.LEFT_TOP
        expected: b.anchor = Anchor.RIGHT_TOP
      2 problems in 2 pairs of branches, in 1 file.

      """
    scenarios.write_file("flags.py", code)
    expect run_command("flags.py") == CommandResult { exit_code: 1, stdout }
  })
}

test "the advice keeps joined strings whole" with scenarios {
  with_tool(() => {
    code = """
      def forgot(self):
          self.css += "margin-left: 4px"
          a.align = "left"
          if self.is_rtl:
              a.align = "right"

      def unit(self, unit):
          if self.is_rtl:
              a.css = "padding: 0 12px 0 4" + unit
          else:
              a.css = "padding: 0 12px 0 4" + unit

      def whole(self, rest):
          if self.is_rtl:
              a.css = "padding: 0 4px 0 12px" + rest
          else:
              a.css = "padding: 0 12px 0 4px" + rest
      """
    stdout = """
      joined.py:2: this has no counterpart in the right-to-left branch at line 4
        found:    self.css += "margin-left: 4px"
        expected: self.css += "margin-right: 4px"  # with the values that it reads at line 2, mirrored
      1 problem in 3 pairs of branches, in 1 file.

      """
    scenarios.write_file("joined.py", code)
    expect run_command("joined.py") == CommandResult { exit_code: 1, stdout }
  })
}

test "a match, two ifs, an early return and a conditional each make a pair" with scenarios {
  with_tool(() => {
    code = """
      def by_match(self, direction):
          match direction:
              case "rtl":
                  title.margin_left = 12
              case "ltr":
                  title.margin_left = 12

      def by_two_ifs(self, lang):
          if lang == "he":
              shadow.offset_x = 2
          if lang == "en":
              shadow.offset_x = 2

      def by_return(self, width):
          if self.is_rtl:
              icon.x = 8
              return
          icon.x = 8

      def by_choice(self):
          icon.image = "arrow_back.png" if self.is_rtl else "arrow_back.png"
          title.align = "right" if self.is_rtl else "left"
      """
    stdout = """
      pairs.py:4: this wasn't mirrored
        ltr:      title.margin_left = 12  # line 6
        rtl:      title.margin_left = 12
        expected: title.margin_right = 12
      pairs.py:10: this wasn't mirrored
        ltr:      shadow.offset_x = 2  # line 12
        rtl:      shadow.offset_x = 2
        expected: shadow.offset_x = -2
      pairs.py:16: this wasn't mirrored
        ltr:      icon.x = 8  # line 18
        rtl:      icon.x = 8
        expected: icon.x = width - icon.width - 8
      pairs.py:21: this wasn't mirrored
        ltr:      icon.image = "arrow_back.png"  # line 21
        rtl:      icon.image = "arrow_back.png"
        expected: icon.image = "arrow_forward.png"
      4 problems in 4 pairs of branches, in 1 file.

      """
    scenarios.write_file("pairs.py", code)
    expect run_command("pairs.py") == CommandResult { exit_code: 1, stdout }
  })
}

test "a table can add opposites, take one away, fix an item and name a container" with scenarios {
  with_tool(() => {
    code = """
      def pager(self, panel):
          if self.is_rtl:
              arrow.image = "prev.png"
              arrow.x = panel.width - arrow.width - 8
              title.x = 40
              link.action = "back"
          else:
              arrow.image = "prev.png"
              arrow.x = 8
              title.x = 40
              link.action = "back"
      """
    stdout = """
      pager.py:3: this wasn't mirrored
        ltr:      arrow.image = "prev.png"  # line 8
        rtl:      arrow.image = "prev.png"
        expected: arrow.image = "next.png"
      1 problem in 1 pair of branches, in 1 file.

      """
    scenarios.write_file("my.table", "prev next\nback back\nfixed: title\ncontainer: panel.width\n")
    scenarios.write_file("pager.py", code)
    expect run_command("--table my.table pager.py") == CommandResult { exit_code: 1, stdout }
  })
}

test "a table that gives a vertical word an opposite stops the run" with scenarios {
  with_tool(() => {
    scenarios.write_file("bad.table", "prev next\ntop bottom\n")
    expect run_command("--table bad.table pages.py") == CommandResult {
      exit_code: 2,
      stderr: "mirror-check: bad.table:2: a vertical word can't have an opposite\n",
    }
  })
}

test "a folder's problems are reported beside the files that couldn't be checked" with scenarios {
  with_tool(() => {
    for name in ["views/row.py", ".venv/row.py", "site-packages/row.py", "row.txt"] {
      scenarios.write_file("ui/{name}", "if rtl:\n    pad_left = 4\nelse:\n    pad_left = 4\n")
    }

    size = List.filled_by(10, n => "(a{n} + b{n})").join(" * ")
    scenarios.write_file("ui/big.py", good.replace("8", size))
    scenarios.write_file("ui/broken.py", "ok()\nif rtl\n")
    stdout = """
      ui/views/row.py:2: this wasn't mirrored
        ltr:      pad_left = 4  # line 4
        rtl:      pad_left = 4
        expected: pad_right = 4
      1 problem in 1 pair of branches, in 1 file. 2 more couldn't be checked.

      """
    stderr = """
      mirror-check: ui/big.py:2: this line is too large once it's multiplied out
      mirror-check: ui/broken.py:2: expected ':'

      """
    expect run_command("ui") == CommandResult { exit_code: 2, stdout, stderr }
  })
}

test "what's fixed or vertical is reported if it was mirrored anyway" with scenarios {
  with_tool(() => {
    code = """
      logo = Image("logo.png")  # mirror: fixed

      def player(self, width):
          if self.is_rtl:
              logo.x = width - logo.width - 8
              play.text = "▶"  # mirror: fixed
              # mirror: fixed
              skip.image = "back.png"
              title.font = "Heebo"  # mirror: ignore
              title.y = top - 4
          else:
              logo.x = 8
              play.text = "▶"
              skip.image = "forward.png"
              title.font = "Inter"
              title.y = top + 4
      """
    stdout = """
      player.py:5: the branches disagree
        ltr:      logo.x = 8  # line 12
        rtl:      logo.x = width - logo.width - 8
        expected: logo.x = 8
      player.py:8: the branches disagree
        ltr:      skip.image = "forward.png"  # line 14
        rtl:      skip.image = "back.png"
        expected: skip.image = "forward.png"
      player.py:10: the branches disagree
        ltr:      title.y = top + 4  # line 16
        rtl:      title.y = top - 4
        expected: title.y = top + 4
      3 problems in 1 pair of branches, in 1 file.

      """
    scenarios.write_file("player.py", code)
    expect run_command("player.py") == CommandResult { exit_code: 1, stdout }
  })
}

test "a width that's set too late is found, and so is a line behind a continue" with scenarios {
  with_tool(() => {
    code = """
      def late_width(self, width):
          if self.is_rtl:
              icon.x = width - icon.width - 8
              icon.width = 24
          else:
              icon.x = 8
              icon.width = 24

      def skipped(self, rows):
          if self.is_rtl:
              for row in rows:
                  if row.hidden:
                      continue
                  row.align = "right"
          else:
              for row in rows:
                  row.align = "left"
                  if row.hidden:
                      continue
      """
    stdout = """
      order.py:3: this places an item by icon.width, so it has to come after that's set
        ltr:      icon.x = 8  # line 6
        rtl:      icon.x = width - icon.width - 8
      order.py:14: this comes in another order, so it may be skipped in just one branch
        ltr:      row.align = "left"  # line 17
        rtl:      row.align = "right"
      2 problems in 2 pairs of branches, in 1 file.

      """
    scenarios.write_file("order.py", code)
    expect run_command("order.py") == CommandResult { exit_code: 1, stdout }
  })
}

test "four values before a + pass with or without the space that the advice adds" with scenarios {
  with_tool(() => {
    code = """
      def card(self, rest):
          if self.is_rtl:
              a.css = "margin: 0 0 0 4px" + rest
              b.css = "margin: 0 4px 0 0" + rest
              c.css = "margin: 0 4px 0 0 " + rest
              d.css = "border-radius: 8px 0 0 4px"
              e.css = "font: bold 12px Noto Sans"
          else:
              a.css = "margin: 0 0 0 4px" + rest
              b.css = "margin: 0 0 0 4px" + rest
              c.css = "margin: 0 0 0 4px" + rest
              d.css = "border-radius: 8px 0 0 4px"
              e.css = "font: bold 12px Noto Sans"
      """
    stdout = """
      card.py:3: this wasn't mirrored
        ltr:      a.css = "margin: 0 0 0 4px" + rest  # line 9
        rtl:      a.css = "margin: 0 0 0 4px" + rest
        expected: a.css = "margin: 0 4px 0 0 " + rest
      card.py:6: this wasn't mirrored
        ltr:      d.css = "border-radius: 8px 0 0 4px"  # line 12
        rtl:      d.css = "border-radius: 8px 0 0 4px"
        expected: d.css = "border-radius: 0 8px 4px 0"
      2 problems in 1 pair of branches, in 1 file.

      """
    scenarios.write_file("card.py", code)
    expect run_command("card.py") == CommandResult { exit_code: 1, stdout }
  })
}

test "an arrow has to turn in a translation, and in a sentence" with scenarios {
  with_tool(() => {
    code = """
      def wizard(self):
          if self.is_rtl:
              first.text = "→ חזרה"
              second.text = "הבא →"
              third.text = "← Back to the list"
          else:
              first.text = "← Back"
              second.text = "Next →"
              third.text = "← Back to the list"
      """
    stdout = """
      wizard.py:4: the branches disagree
        ltr:      second.text = "Next →"  # line 8
        rtl:      second.text = "הבא →"
        expected: second.text = "Next ←"
      wizard.py:5: this wasn't mirrored
        ltr:      third.text = "← Back to the list"  # line 9
        rtl:      third.text = "← Back to the list"
        expected: third.text = "→ Back to the list"
      2 problems in 1 pair of branches, in 1 file.

      """
    scenarios.write_file("wizard.py", code)
    expect run_command("wizard.py") == CommandResult { exit_code: 1, stdout }
  })
}
