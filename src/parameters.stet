// Chooses which parameters of two functions, such as place_ltr and place_rtl, are compared.
import ./matching { Matching }
import ./naming { Naming }
import ./source { Branch, Pair }
import ./styles { has_four_values }
import ./syntax { Expr, Statement }
import ./vocabulary { Vocabulary }

// Puts the parameters that both functions give a value before their bodies, if either value has a
// direction.
pub fn with_parameters(pair: Pair, naming: Naming) -> Pair {
  // Nothing of the bodies is lost.
  claim result.ltr.statements.last_items(pair.ltr.statements.size) == pair.ltr.statements
  claim result.rtl.statements.last_items(pair.rtl.statements.size) == pair.rtl.statements

  (ltr, rtl) = (pair.ltr.parameters, pair.rtl.parameters)
  var matching = Matching(ltr.size, rtl.size)
  matching.join_by(at => naming.swap_name(name_of(ltr[at])), at => name_of(rtl[at]))
  matching.join_by(at => name_of(ltr[at]), at => name_of(rtl[at]))
  chosen = matching.pairs().filter(((left, right)) => {
    [ltr[left], rtl[right]].any(
      parameter => has_direction(parameter.action.parts()[1], naming.vocabulary)
    )
  })

  Pair {
    ltr: Branch {
      line: pair.ltr.line,
      statements: chosen.map(at => copy ltr[at.0]) + pair.ltr.statements,
    },
    rtl: Branch {
      line: pair.rtl.line,
      statements: chosen.map(at => copy rtl[at.1]) + pair.rtl.statements,
    },
  }
}

fn name_of(parameter: Statement) -> Text {
  :assign(:variable(name), _) = parameter.action else panic("a parameter is a variable")
  name
}

// Whether a value has an arrow, an opposite word or a style's four values anywhere in it.
fn has_direction(value: Expr, vocabulary: Vocabulary) -> Bool {
  if value is :string(text, is_continued)
      and (vocabulary.whole_strings.of(text) != text or has_four_values(text, is_continued)) {
    return true
  }

  texts: List<Text> = match value {
    :string(text, _) | :variable(text) | :attribute(_, text) | :entry(_, text) => [text]
    :call(_, values) | :group(_, values) => values.filter_map(argument => argument.label)
    else => []
  }

  texts.any(text => vocabulary.opposites.swap(text) != text)
    or value.parts().any(part => has_direction(part, vocabulary))
}
