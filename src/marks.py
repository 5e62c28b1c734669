"""Reads the comments `# mirror: fixed` and `# mirror: ignore`."""
import ast
import io
import re
import tokenize
from importlib.util import decode_source

from stet import Mark

COMMENT = re.compile(r"#\s*mirror:\s*(fixed|ignore)\b")


class Marks:
    def __init__(self, source):
        self.by_line = {}
        text = decode_source(source)
        if not COMMENT.search(text):
            return
        above = None
        for token in tokenize.generate_tokens(io.StringIO(text).readline):
            line, column = token.start
            if token.type == tokenize.COMMENT:
                if found := COMMENT.search(token.string):
                    if token.line[:column].strip():
                        self.by_line[line] = Mark(found[1])
                    else:
                        above = Mark(found[1])
            elif above and token.string.strip():
                # A comment on a line of its own is about the code that follows.
                self.by_line[line], above = above, None

    def between(self, first, last):
        return next((self.by_line[line] for line in range(first, last + 1) if line in self.by_line), None)

    def of(self, node):
        """Returns the mark on a statement, or on the header of a compound one."""
        start = getattr(node, "pattern", node).lineno
        inside = getattr(node, "body", None) or [case.pattern for case in getattr(node, "cases", [])]
        return self.between(start, max(start, inside[0].lineno - 1) if inside else node.end_lineno)

    def of_else(self, before, nodes):
        """Returns the mark on the `else` between two blocks."""
        return self.between(before[-1].end_lineno + 1, nodes[0].lineno - 1)

    def fixed_items(self, node):
        """If node is an assignment that's marked as fixed, names the items that it sets."""
        if not isinstance(node, ast.Assign | ast.AnnAssign) or self.of(node) is not Mark.fixed:
            return []
        return [item for target in getattr(node, "targets", None) or [node.target] for item in items(target)]


def items(target):
    match target:
        case ast.Name(id=name) | ast.Attribute(value=ast.Name(id="self"), attr=name):
            return [name]
        case ast.Attribute(value=owner) | ast.Subscript(value=owner):
            return items(owner)
        case ast.Tuple(elts=targets):
            return [item for each in targets for item in items(each)]
    return []
