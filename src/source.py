"""The Python side of source.stet."""
import ast

import trees
from stet import Unreadable


def statements(source):
    try:
        tree = ast.parse(source)
    except SyntaxError as error:
        raise Unreadable(error.lineno, error.msg) from None
    return trees.block(tree.body, "")
