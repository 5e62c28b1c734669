"""The Python side of source.stet. It only parses the source, and never runs it."""
import ast
import warnings

from branches import Finder
from directions import Tests
from stet import Unreadable

# Warnings about the code that's being checked aren't this program's business.
warnings.simplefilter("ignore")


def read(source, directions):
    try:
        return Finder(Tests(directions)).module(ast.parse(source))
    except SyntaxError as error:
        raise Unreadable(error.lineno or None, error.msg) from None
    except ValueError as error:
        raise Unreadable(None, str(error)) from None
    except (RecursionError, MemoryError):
        raise Unreadable(None, "the code is nested too deeply") from None
