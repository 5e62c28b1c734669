"""Gathers a block's overrides with their defaults. Whether they make a pair is left to Stet."""
import ast
from collections import namedtuple

from trees import FUNCTIONS

# The one arm of an `if` that has no counterpart, its test, and the statements that are its defaults.
Found = namedtuple("Found", "arm test defaults")


def gather(block, arms):
    """Lists the runs of overrides that go together. `arms` has each override's arm, by its node."""
    runs, above, direction = [], [], None
    for node in block:
        if is_default(node):
            above.append(node)
            continue
        if arm := arms.get(node):
            defaults = [] if any(map(has_block, arm.nodes)) else above
            if arm.direction is not direction or defaults != above:
                runs.append([])
            runs[-1].append(Found(arm, node.test, defaults))
        above, direction = [], arm.direction if arm else None
    return runs


def is_default(node):
    match node:
        case ast.Assign() | ast.AugAssign() | ast.AnnAssign(value=ast.AST()) | ast.Expr(value=ast.Call()):
            return True
    return False


def has_block(node):
    return hasattr(node, "body") or hasattr(node, "cases")


def local_variables(scope):
    """Returns the variables that a function sets, and that don't outlive it. A module has none."""
    if not isinstance(scope, FUNCTIONS):
        return set()
    stored, shared = set(), set()
    for node in ast.walk(scope):
        match node:
            case ast.Name(id=name, ctx=ast.Store()):
                stored.add(name)
            case ast.Global(names=names) | ast.Nonlocal(names=names):
                shared.update(names)
    return stored - shared
