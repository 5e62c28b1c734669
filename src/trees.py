"""Converts Python's syntax trees to those of syntax.stet."""
import ast
import copy
import math
from collections import namedtuple
from decimal import Decimal

from stet import Action, Argument, Brackets, Expr, Flow, Form, Hole, Jump, Precedence, Relation, Statement

FUNCTIONS = ast.FunctionDef | ast.AsyncFunctionDef
LOOPS = ast.For | ast.AsyncFor | ast.While

RELATIONS = {
    ast.Lt: Relation.less,
    ast.LtE: Relation.at_most,
    ast.Gt: Relation.greater,
    ast.GtE: Relation.at_least,
    ast.Eq: Relation.equal,
    ast.NotEq: Relation.unequal,
}

# The middle of `a < b < c` is written out twice, so each level of those doubles the tree.
MAX_CHAIN_DEPTH = 6

# Stands for a hole while a form is printed. Source code can't contain it.
HOLE = "\0"

# Where a block is: the name and the node of its function, the file's jumps and marks, the mark that
# covers the block, and whether the branch has an `except` for what the block raises.
Place = namedtuple("Place", "function scope jumps marks mark is_caught", defaults=[False])


def block(nodes, place):
    """Converts a block's statements, leaving out those that do nothing."""
    statements = []
    for node in nodes:
        inside = place._replace(mark=place.marks.of(node) or place.mark)
        line = getattr(node, "pattern", node).lineno
        unread = place.jumps.unread_after(node, place.scope)
        statements += [
            Statement(line, action, inside.mark, flow(node, place), also_set(node), body(node, inside), unread, at > 0)
            for at, action in enumerate(actions(node, place.function))
        ]
    return statements


def parameters(function, mark):
    args = function.args
    positional = (args.posonlyargs + args.args)[::-1]
    pairs = [*zip(positional, args.defaults[::-1])][::-1] + [*zip(args.kwonlyargs, args.kw_defaults)]
    return [
        Statement(function.lineno, Action.assign(Expr.variable(name.arg), expression(value)), mark, Flow.straight, [], [])
        for name, value in pairs if value is not None
    ]


def flow(node, place):
    match node:
        case ast.If():
            return Flow.choice
        case ast.For() | ast.AsyncFor() | ast.While():
            return Flow.catches(Jump.to_loop)
        case ast.Try() | ast.TryStar():
            return Flow.catches(Jump.to_except)
        case ast.ExceptHandler() | ast.match_case():
            return Flow.clause
        case ast.FunctionDef() | ast.AsyncFunctionDef() | ast.ClassDef():
            return Flow.definition
        case ast.Break() | ast.Continue():
            return Flow.jump(Jump.to_loop)
        case ast.Raise() if place.is_caught:
            return Flow.jump(Jump.to_except)
        case ast.Return():
            return Flow.jump(Jump.to_caller)
    return Flow.straight


def also_set(node):
    """Lists what a statement or its header sets, apart from the plain targets of =, += and -=."""
    match node:
        case ast.Assign(targets=targets):
            skipped = targets + [target for target, _ in reads_first(assignments(node)) or []]
        case ast.AnnAssign(target=target) | ast.AugAssign(target=target, op=ast.Add() | ast.Sub()):
            skipped = [target]
        case _:
            skipped = []
    found = []
    for each in ast.walk(without_blocks(node)):
        match each:
            case ast.Load() | ast.AST(ctx=ast.Load()):
                pass
            case ast.comprehension(target=target):
                skipped += ast.walk(target)
            case ast.Subscript() if not isinstance(each.slice, ast.Constant):
                found.append(expression(each.value))  # It could be any of its items.
            case ast.Name() | ast.Attribute() | ast.Subscript() if each not in skipped:
                found.append(expression(each))
            case ast.AST(name=str(name)):
                found.append(Expr.variable(getattr(each, "asname", None) or name))
    return found


def actions(node, function):
    match node:
        case ast.Pass() | ast.AnnAssign(value=None) | ast.Expr(value=ast.Constant()):
            return []
        case ast.Expr(value=value):
            return [Action.other(expression(value))]
        case ast.Assign():
            pairs = reads_first(assignments(node)) or assignments(node)
            return [Action.assign(expression(target), expression(value)) for target, value in pairs]
        case ast.AnnAssign(target=target, value=value):
            return [Action.assign(expression(target), expression(value))]
        case ast.AugAssign(target=target, op=ast.Add(), value=value):
            return [Action.step(expression(target), expression(value))]
        case ast.AugAssign(target=target, op=ast.Sub(), value=value):
            return [Action.step(expression(target), Expr.negative(expression(value)))]
        case ast.Return(value=value) if value is not None:
            return [Action.give(function, expression(value))]
    return [Action.other(form(without_blocks(node)))]


def assignments(node):
    return [pair for target in node.targets for pair in split(target, node.value)]


def split(target, value):
    """Splits `x, y = a, b`, so that each value is seen beside its own name."""
    if isinstance(target, ast.Tuple) and isinstance(value, ast.Tuple) and len(target.elts) == len(value.elts):
        if not any(isinstance(item, ast.Starred) for item in target.elts + value.elts):
            return [inner for pair in zip(target.elts, value.elts) for inner in split(*pair)]
    return [(target, value)]


def reads_first(pairs):
    """Orders assignments so that none reads what an earlier one set. Returns None for a swap, which can't be."""
    if len(pairs) == 1:
        return pairs
    targets = [place_name(target) for target, _ in pairs]
    reads = [{place_name(part) for part in ast.walk(value) if hasattr(part, "ctx")} for _, value in pairs]
    waiting, ordered = list(range(len(pairs))), []
    while waiting:
        unread = (at for at in waiting if not any(targets[at] in reads[other] for other in waiting if other != at))
        if (at := next(unread, None)) is None:
            return None
        waiting.remove(at)
        ordered.append(pairs[at])
    return ordered


def place_name(node):
    """An item of a list goes by the list's name, since two indexes may be the same."""
    return ast.unparse(node.value if isinstance(node, ast.Subscript) and not is_string(node.slice) else node)


def elif_chain(node):
    links = [node]
    while len(links[-1].orelse) == 1 and isinstance(link := links[-1].orelse[0], ast.If):
        if link.col_offset != node.col_offset:  # It's an `if` inside an `else`.
            break
        links.append(link)
    return links


def without_blocks(node):
    if not hasattr(node, "body") and not hasattr(node, "cases"):
        return node
    bare = copy.copy(node)
    for field in ("body", "orelse", "handlers", "finalbody", "cases"):
        if hasattr(bare, field):
            setattr(bare, field, [])
    return bare


def body(node, place):
    if isinstance(node, FUNCTIONS):
        place = place._replace(function=node.name, scope=node)
    handlers = getattr(node, "handlers", [])
    statements = block(getattr(node, "body", []), place._replace(is_caught=place.is_caught or bool(handlers)))
    statements += block(handlers + getattr(node, "cases", []), place)
    before = handlers or getattr(node, "body", [])
    for field, word in (("orelse", "else:"), ("finalbody", "finally:")):
        if nodes := getattr(node, field, []):
            clause = Action.other(Expr.form(Form([], word, Precedence.atom, False)))
            inside = place._replace(mark=place.marks.of_clause(before, nodes) or place.mark)
            statements.append(Statement(nodes[0].lineno, clause, inside.mark, Flow.clause, [], block(nodes, inside)))
            before = nodes
    return statements


def expression(node, is_continued=False):
    """`is_continued` says that a `+` comes right after the node's value."""
    match node:
        case ast.Constant(value=str(text)):
            return Expr.string(valid_text(text), is_continued)
        case ast.Constant(value=value) if type(value) is int:
            return Expr.number(format(Decimal(value), "f"))
        case ast.Constant(value=float(value)) if math.isfinite(value):
            return Expr.number(format(Decimal(repr(value)), "f"))
        case ast.Constant(value=True | False | None as value):
            return Expr.variable(repr(value))
        case ast.Name(id=name):
            return Expr.variable(name)
        case ast.Attribute(value=owner, attr=name):
            return Expr.attribute(expression(owner, is_continued), name)
        case ast.Subscript(value=owner, slice=ast.Constant(value=str(key))):
            return Expr.entry(expression(owner), valid_text(key))
        case ast.Call(func=callee, args=values, keywords=keywords):
            return Expr.call(expression(callee, is_continued), unlabeled(values) + [keyword(each) for each in keywords])
        case ast.Tuple(elts=items):
            return Expr.group(Brackets.tuple, unlabeled(items))
        case ast.List(elts=items):
            return Expr.group(Brackets.list, unlabeled(items))
        case ast.Dict(keys=keys, values=values) if all(map(is_string, keys)):
            entries = [Argument(valid_text(key.value), expression(value)) for key, value in zip(keys, values)]
            return Expr.group(Brackets.dict, entries)
        case ast.BinOp(op=ast.Add() | ast.Sub()):
            operators, terms = zip(*chain(node, ast.Add | ast.Sub))
            continued = [isinstance(operator, ast.Add) for operator in operators[1:]] + [is_continued]
            return Expr.sum([
                Expr.negative(expression(term)) if isinstance(operator, ast.Sub) else expression(term, goes_on)
                for operator, term, goes_on in zip(operators, terms, continued)
            ])
        case ast.BinOp(left=left, op=ast.Mult(), right=right):
            return Expr.product(expression(left), expression(right))
        case ast.BinOp(left=left, op=ast.Div(), right=right):
            return Expr.quotient(expression(left), expression(right))
        case ast.BinOp(op=ast.BitOr()):
            return unordered(" | ", [expression(flag) for _, flag in chain(node, ast.BitOr)], Precedence.bits)
        case ast.UnaryOp(op=ast.USub(), operand=operand):
            return Expr.negative(expression(operand))
        case ast.UnaryOp(op=ast.UAdd(), operand=operand):
            return expression(operand)
        case ast.Compare(ops=operators) if all(type(operator) in RELATIONS for operator in operators):
            if len(operators) > 1 and chain_depth(node) > MAX_CHAIN_DEPTH:
                raise RecursionError
            sides = [expression(side) for side in [node.left, *node.comparators]]
            links = [Expr.compare(a, RELATIONS[type(op)], b) for a, op, b in zip(sides, operators, sides[1:])]
            return links[0] if len(links) == 1 else unordered(" and ", links, Precedence.both)
        case ast.BoolOp(op=operator, values=values) if all(isinstance(value, ast.Compare) for value in values):
            word = " and " if isinstance(operator, ast.And) else " or "
            return unordered(word, [expression(value) for value in values], precedences(node)[0])
        case ast.JoinedStr():
            values = []
            template = Expr.string(valid_text(format_template(node, values)), is_continued)
            return Expr.call(Expr.attribute(template, "format"), unlabeled(values))
        case ast.IfExp(body=first, orelse=second) if is_continued:
            return form(node, continued=[first, second])
        case ast.BinOp(left=template, op=ast.Mod()) if is_continued:
            return form(node, continued=[template])
    return form(node)


def chain_depth(node):
    """Counts how deeply comparisons such as `a < b < c` are nested in each other's middles."""
    depth, level = -1, {node}
    while level:
        inside = {inner for each in level for inner in ast.walk(each) if isinstance(inner, ast.Compare)}
        depth, level = depth + 1, {middle for inner in inside for middle in inner.comparators[:-1]}
    return depth


def is_string(node):
    return isinstance(node, ast.Constant) and isinstance(node.value, str)


def valid_text(text):
    """Spells out lone surrogates, which a Python string may have and UTF-8 may not."""
    return text.encode("utf-8", "backslashreplace").decode("utf-8")


def unlabeled(nodes):
    return [Argument(None, expression(node)) for node in nodes]


def keyword(node):
    if node.arg is None:
        spread = Hole("**", expression(node.value), Precedence.bits)
        return Argument(None, Expr.form(Form([spread], "", Precedence.atom, False)))
    return Argument(node.arg, expression(node.value))


def chain(node, operators):
    """Lists the operands of a + b - c, each with the operator before it, without recursing."""
    operands = []
    while isinstance(node, ast.BinOp) and isinstance(node.op, operators):
        operands.append((node.op, node.right))
        node = node.left
    return [(None, node), *reversed(operands)]


def unordered(separator, values, precedence):
    inside = Precedence.sum if precedence is Precedence.bits else Precedence.negation
    holes = [Hole(separator if index else "", value, inside) for index, value in enumerate(values)]
    return Expr.form(Form(holes, "", precedence, True))


def format_template(node, values):
    """Rewrites an f-string for str.format, and adds what it interpolates to values."""
    template = ""
    for part in node.values:
        if is_string(part):
            template += part.value.replace("{", "{{").replace("}", "}}")
            continue
        values.append(part.value)
        conversion = "" if part.conversion < 0 else "!" + chr(part.conversion)
        spec = ":" + format_template(part.format_spec, values) if part.format_spec else ""
        template += "{" + conversion + spec + "}"
    return template


def precedences(node):
    """Returns how tightly node binds, and how tightly the expressions directly inside it have to."""
    match node:
        case ast.Lambda():
            return Precedence.loose, Precedence.loose
        case ast.IfExp():
            return Precedence.loose, Precedence.either
        case ast.BoolOp(op=ast.Or()):
            return Precedence.either, Precedence.both
        case ast.BoolOp():
            return Precedence.both, Precedence.negation
        case ast.UnaryOp(op=ast.Not()):
            return Precedence.negation, Precedence.negation
        case ast.Compare():
            return Precedence.comparison, Precedence.bits
        case ast.BinOp(op=ast.FloorDiv() | ast.Mod() | ast.MatMult()):
            return Precedence.product, Precedence.unary
        case ast.BinOp(op=ast.Pow()) | ast.UnaryOp() | ast.Await():
            return Precedence.unary, Precedence.atom
        case ast.BinOp():
            return Precedence.bits, Precedence.sum
        case ast.Starred():
            return Precedence.atom, Precedence.bits
        case ast.comprehension() | ast.Dict():
            return Precedence.atom, Precedence.either
    return Precedence.atom, Precedence.loose


def needed_precedence(node, field):
    own, inside = precedences(node)
    if isinstance(node, ast.Subscript) and field == "value":
        return Precedence.atom
    return own if own is Precedence.product and field == "left" else inside


def form(node, continued=()):
    """Has Python print node with holes in place of its expressions, so that any syntax can be read."""
    found = []

    def hole(value, precedence):
        found.append((value, precedence))
        return f"{HOLE}{len(found) - 1}{HOLE}"

    def with_holes(parent):
        result = copy.copy(parent)
        for field, value in ast.iter_fields(parent):
            precedence = needed_precedence(parent, field)
            if isinstance(value, list):
                setattr(result, field, [replaced(child, precedence) for child in value])
            else:
                setattr(result, field, replaced(value, precedence))
        if isinstance(parent, ast.arg):
            result.arg = hole(Expr.variable(parent.arg), Precedence.atom)
        return result

    def replaced(child, precedence):
        if isinstance(child, ast.expr) and not is_slice(child):
            return ast.Name(hole(expression(child, child in continued), precedence))
        return with_holes(child) if isinstance(child, ast.AST) else child

    *pieces, end = ast.unparse(with_holes(node)).strip().replace("\n", " ").split(HOLE)
    holes = [Hole(before, *found[int(index)]) for before, index in zip(pieces[::2], pieces[1::2])]
    return Expr.form(Form(holes, end, precedences(node)[0], False))


def is_slice(node):
    """A slice can't be printed apart from its brackets."""
    return isinstance(node, ast.Slice) or isinstance(node, ast.Tuple) and any(map(is_slice, node.elts))
