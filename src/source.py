"""The Python side of source.stet. It only parses the source, and never runs it."""
import ast
import tokenize
import warnings

from branches import Finder
from directions import Tests
from marks import Marks
from stet import Unreadable

# Warnings about the code that's being checked aren't this program's business.
warnings.simplefilter("ignore")


def read(source, directions):
    try:
        tree = ast.parse(source)
        return Finder(Tests(directions), Marks(source)).module(tree)
    except SyntaxError as error:
        raise Unreadable(error.lineno or None, error.msg) from None
    except (ValueError, tokenize.TokenError) as error:
        raise Unreadable(None, str(error)) from None
    except (RecursionError, MemoryError):
        raise Unreadable(None, "the code is nested too deeply") from None
