"""Reads the comments `# mirror: fixed` and `# mirror: ignore`."""
import ast
import io
import re
import tokenize
from importlib.util import decode_source
from itertools import takewhile

import trees
from stet import Mark

COMMENT = re.compile(r"#\s*mirror:\s*(fixed|ignore)\b")

# Stands for any index in a path. A mark on one of a list's items is about them all.
INDEX = "[]"


class Marks:
    def __init__(self, source):
        self.by_line = {}
        self.clause_lines = set()
        text = decode_source(source)
        if not COMMENT.search(text):
            return
        above = None
        for token in tokenize.generate_tokens(io.StringIO(text).readline):
            line, column = token.start
            if token.string in ("else", "elif", "finally") and not token.line[:column].strip():
                self.clause_lines.add(line)
            if token.type == tokenize.COMMENT:
                if token.line[:column].strip():
                    if found := COMMENT.search(token.string):
                        self.by_line[line] = Mark(found[1])
                # On a line of its own, a mark that comes later belongs to prose or commented-out code.
                elif found := COMMENT.match(token.string):
                    above = Mark(found[1])
            elif above and token.string.strip():
                # A comment on a line of its own is about the code that follows.
                self.by_line[line], above = above, None

    def between(self, first, last):
        return next((self.by_line[line] for line in range(first, last + 1) if line in self.by_line), None)

    def of(self, node):
        """Returns the mark on a statement, or on the header of a compound one."""
        inside = getattr(node, "body", None) or getattr(node, "cases", None)
        last = max(getattr(node, "pattern", node).lineno, first_line(inside[0]) - 1) if inside else node.end_lineno
        return self.between(first_line(node), last)

    def of_else(self, before, nodes):
        """Returns the mark on the `else` between two blocks."""
        return self.between(before[-1].end_lineno + 1, first_line(nodes[0]) - 1)

    def of_clause(self, before, nodes):
        """The same for an `else`, `elif` or `finally` inside a branch, which may share its statement's line."""
        shares_line = nodes[0].lineno in self.clause_lines
        return self.of(nodes[0]) if shares_line else self.of_else(before, nodes)

    def fixed_items(self, nodes, tree):
        """Lists the paths of the items that are set by the assignments among nodes that are marked as fixed."""
        pairs = [
            pair
            for node in nodes if isinstance(node, ast.Assign | ast.AnnAssign) and self.of(node) is Mark.fixed
            for target in getattr(node, "targets", None) or [node.target]
            for pair in trees.split(target, node.value)
        ]
        owners = owners_in(tree) if pairs else set()
        return [item for pair in pairs for item in items(*pair, owners)]


def first_line(node):
    return min(part.lineno for part in [getattr(node, "pattern", node), *getattr(node, "decorator_list", [])])


def items(target, value, owners):
    """`a.b` is an item if a class makes it, or if it's among the `owners` of something. Otherwise `a` is."""
    if isinstance(target, ast.Tuple | ast.List):
        return [item for each in target.elts for item in items(each, None, owners)]
    path = names_along(target)
    is_made = isinstance(value, ast.Call) and any(name[:1].isupper() for name in names_along(value.func)[-1:])
    is_item = is_made or path in owners or path[:-1] in [(), ("self",), ("cls",)]
    item = list(takewhile(lambda name: name != INDEX, path if is_item else path[:-1]))
    return [item] if item else []


def names_along(node):
    """Returns the names in a path such as self.rows[i]["logo"], or none if it isn't one."""
    names = []
    while isinstance(node, ast.Attribute | ast.Subscript):
        names.append(node.attr if isinstance(node, ast.Attribute) else key_of(node.slice))
        node = node.value
    return (node.id, *reversed(names)) if isinstance(node, ast.Name) else ()


def key_of(index):
    return trees.valid_text(index.value) if trees.is_string(index) else INDEX


def owners_in(tree):
    """Returns the paths that something belongs to, such as ui.logo if there's a ui.logo.x."""
    return {names_along(node.value) for node in ast.walk(tree) if isinstance(node, ast.Attribute)}
