import ./check { check }
import ./compare { Finding }
import ./frame { Frame }
import ./holders { surroundings_of }
import ./layouts { check_layouts }
import ./naming { Naming }
import ./printing { print_action }
import ./script { Script, prepare }
import ./source { Module, Source }
import ./syntax { Action, Expr, Statement }
import ./vocabulary { Vocabulary }

pub const built_in: Vocabulary = Vocabulary.default()

pub fn read_module(code: Str) -> Module { Source.read(code, built_in.directions) }

// The left-to-right branch starts on line 3.
pub fn paired(ltr: Str, rtl: Str) -> Text {
  "def place():\n  if not is_rtl:\n{indented(ltr)}\n  else:\n{indented(rtl)}\n"
}

fn indented(code: Str) -> Text { code.lines().map(line => "    {line}").join("\n") }

pub fn parse_block(code: Str) -> List<Statement> {
  read_module(paired(code, "pass")).scopes[0].pairs[0].ltr.statements
}

pub fn parse_action(code: Str) -> Action { parse_block(code)[0].action }

pub fn parse(code: Str) -> Expr {
  :assign(_, value) = parse_action("_ = {code}") else panic("that isn't an expression")
  value
}

// Puts a block on one line, with each body in brackets.
pub fn outline(block: [Statement]) -> Text {
  block
    .map(statement => {
      header = print_action(statement.action)
      if statement.body.is_empty() { header } else { "{header} [{outline(statement.body)}]" }
    })
    .join("; ")
}

fn logo_naming() -> Naming {
  Naming { ..Naming(Frozen.of(built_in)), fixed: Set.of(["logo"]) }
}

// The frame of a pair that has this code in one branch, where logo is fixed.
pub fn frame_of(code: Str) -> Frame {
  scope = read_module(paired(code, "pass")).scopes[0]
  naming = logo_naming()
  Frame.of(scope.pairs[0], naming, surroundings_of(scope, naming))
}

// The defaults start on line 2.
pub fn overridden(defaults: Str, override: Str) -> Text {
  "def place():\n{indented(defaults)}\n    if is_rtl:\n{indented(indented(override))}\n"
}

// Here too, logo is fixed.
pub fn script_of(defaults: Str, override: Str) -> (Frame, Script) {
  scope = read_module(overridden(defaults, override)).scopes[0]
  naming = logo_naming()
  prepare(scope.layouts[0], naming, surroundings_of(scope, naming), Set.of(scope.locals))
}

// Ends a file with a mark that fixes logo.
pub fn with_fixed_logo(code: Str) -> Text { code + "logo = 1  # mirror: fixed" }

pub fn pair_findings(code: Str) -> List<Finding> { check(read_module(code), Frozen.of(built_in)) }

// Writes a finding as its line, its kind and what it expected.
pub fn summarized(finding: Finding) -> Text {
  "{finding.line()} {"{finding}".cut('(').0}: {finding.expected()}"
}

pub fn findings_in(code: Str) -> List<Text> { pair_findings(code).map(summarized) }

pub fn findings(ltr: Str, rtl: Str) -> List<Text> { findings_in(paired(ltr, rtl)) }

// Lists what a file's pairs are told, and then its overrides.
pub fn advice_on(code: Str) -> List<Text> {
  (module, table) = (read_module(code), Frozen.of(built_in))
  (check(module, table) + check_layouts(module, table).findings).map(
    finding => Text(finding.expected())
  )
}

// What an empty branch is told to hold, beside this one.
pub fn mirror_image(code: Str) -> Text { advice_on(paired(code, "pass")).join("\n") }

// Each verdict works out its own container, widths and reading, from the code that it's given.
pub fn expect_round_trip(code: Str) {
  once = mirror_image(code)
  expect (code, once, findings(code, once)) == (code, once, [])
  expect (code, once, findings(once, code)) == (code, once, [])
  expect (code, once, findings(once, mirror_image(once))) == (code, once, [])
}
