"""The Python side of source.stet. It only parses the source, and never runs it."""
import ast
import tokenize
import warnings

from branches import Finder
from directions import Tests
from marks import Marks
from stet import Unreadable

# Warnings about the code that's being checked aren't this program's business.
warnings.simplefilter("ignore")

# Stet panics at a result that's more than 256 levels deep, and a pair starts a few levels down.
MAX_DEPTH = 250
TOO_DEEP = "the code is nested too deeply"


def read(source, directions):
    try:
        tree = ast.parse(source)
        module = Finder(Tests(directions), Marks(source)).module(tree)
    except SyntaxError as error:
        raise Unreadable(error.lineno or None, error.msg) from None
    except (ValueError, tokenize.TokenError) as error:
        raise Unreadable(None, str(error)) from None
    except (RecursionError, MemoryError):
        raise Unreadable(None, TOO_DEEP) from None
    for pair in (pair for scope in module.scopes for pair in scope.pairs):
        if depth(pair) > MAX_DEPTH:
            raise Unreadable(min(pair.ltr.line, pair.rtl.line), TOO_DEEP)
    for override in (each for scope in module.scopes for layout in scope.layouts for each in layout.overrides):
        if depth(override) >= MAX_DEPTH:
            raise Unreadable(override.line, TOO_DEEP)
    return module


def depth(value):
    """Counts how deeply records and cases are nested in value."""
    levels, level = 0, [value]
    while level:
        fields = [getattr(each, field) for each in level for field in each.__match_args__]
        parts = [part for field in fields for part in (field if isinstance(field, list) else [field])]
        levels, level = levels + 1, [part for part in parts if hasattr(part, "__match_args__")]
    return levels
