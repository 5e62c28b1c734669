"""Finds the left-to-right and right-to-left branches in a module, and pairs them."""
import ast
from collections import namedtuple

import trees
from directions import LTR, RTL
from stet import Branch, Mark, Module, Pair, Scope

FUNCTIONS = ast.FunctionDef | ast.AsyncFunctionDef

# One choice of an if or a match statement. The direction is None for its `else`.
Arm = namedtuple("Arm", "direction line mark nodes")


class Finder:
    def __init__(self, tests, marks):
        self.tests = tests
        self.marks = marks
        self.paired_nodes = set()
        self.pairs = {}  # By the function or module that they're in.
        self.unpaired_lines = []

    def module(self, tree):
        waiting = [(tree.body, tree)]
        while waiting:
            waiting += self.search(*waiting.pop())
        scopes = [Scope(pairs, sorted(paths(scope))) for scope, pairs in self.pairs.items()]
        outside = [node for node in ast.walk(tree) if node not in self.paired_nodes]
        fixed_items = [item for node in outside for item in self.marks.fixed_items(node)]
        return Module(scopes, sorted(names(tree)), fixed_items, sorted(self.unpaired_lines))

    def search(self, block, scope):
        """Pairs the branches that start in block, and returns the blocks inside it with their scopes."""
        self.pair_ifs(block, scope)
        self.pair_conditionals(block, scope)
        self.pair_functions(block)
        for node in block:
            if isinstance(node, ast.Match):
                self.pair(self.match_arms(node), scope)
        return [(inner, node if isinstance(node, FUNCTIONS) else scope) for node in block for inner in blocks(node)]

    def pair_ifs(self, block, scope):
        all_arms = [self.if_arms(node) if isinstance(node, ast.If) else [] for node in block] + [[]]
        for index, node in enumerate(block):
            arms, following = all_arms[index], all_arms[index + 1]
            if len(arms) == len(following) == 1 and arms[0].direction != following[0].direction:
                arms, all_arms[index + 1] = arms + following, []
            elif len(arms) == 1 and not node.orelse:
                arms = with_early_exit(arms[0], block[index + 1:])
            self.pair(arms, scope)

    def pair_conditionals(self, block, scope):
        """Makes one pair of the statements that have `a if rtl else b` in them, since one may mirror another."""
        nodes = [node for node in block if not any(blocks(node)) and any(map(self.chooses, ast.walk(node)))]
        if nodes:
            self.paired_nodes.update(nodes)
            arms = [Arm(side, nodes[0].lineno, None, [self.chosen(node, side) for node in nodes]) for side in (LTR, RTL)]
            self.pair(arms, scope)

    def chooses(self, node):
        return isinstance(node, ast.IfExp) and self.tests.direction(node.test) is not None

    def chosen(self, node, direction):
        """Returns a copy of node, with each choice made as it would be in that direction."""
        if isinstance(node, list):
            return [self.chosen(item, direction) for item in node]
        if not isinstance(node, ast.AST):
            return node
        if self.chooses(node):
            return self.chosen(node.body if self.tests.direction(node.test) is direction else node.orelse, direction)
        fields = {field: self.chosen(value, direction) for field, value in ast.iter_fields(node)}
        return ast.copy_location(type(node)(**fields), node)

    def pair_functions(self, block):
        """Pairs functions such as place_ltr and place_rtl."""
        by_name = {}
        for node in block:
            if isinstance(node, FUNCTIONS) and (found := self.tests.split_name(node.name)):
                direction, rest = found
                by_name.setdefault(rest, []).append(Arm(direction, node.lineno, self.marks.of(node), node.body))
        for rest, arms in by_name.items():
            if rest != "is" and {arm.direction for arm in arms} == {LTR, RTL}:
                self.pair(arms, joint_scope(rest, arms))

    def match_arms(self, node):
        arms = []
        for case in node.cases:
            direction = self.tests.of_value(case.pattern)
            is_default = isinstance(case.pattern, ast.MatchAs) and case.pattern.pattern is None
            if case.guard is None and (direction is not None or is_default and arms):
                mark = self.marks.of(case) or self.marks.of(node)
                arms.append(Arm(direction, case.pattern.lineno, mark, case.body))
        return arms

    def if_arms(self, node):
        links = elif_chain(node)
        arms = [Arm(self.tests.direction(link.test), link.lineno, self.marks.of(link), link.body) for link in links]
        arms = [arm for arm in arms if arm.direction is not None]
        if arms and (otherwise := links[-1].orelse):
            arms.append(Arm(None, otherwise[0].lineno, self.marks.of_else(links[-1].body, otherwise), otherwise))
        return arms

    def pair(self, arms, scope):
        """Compares each arm with the first one of the other direction, which may be the `else`."""
        self.paired_nodes.update(inner for arm in arms for node in arm.nodes for inner in ast.walk(node))
        otherwise = [arm for arm in arms if arm.direction is None]
        ltr = [arm for arm in arms if arm.direction is LTR] or otherwise
        rtl = [arm for arm in arms if arm.direction is RTL] or otherwise
        if not ltr or not rtl:
            self.unpaired_lines += [arm.line for arm in arms if arm.mark is None]
            return
        for both in [(ltr[0], arm) for arm in rtl] + [(arm, rtl[0]) for arm in ltr[1:]]:
            if all(arm.mark is not Mark.ignore for arm in both):
                place = trees.Place(getattr(scope, "name", ""), self.marks, both[0].mark or both[1].mark)
                branches = [Branch(arm.line, trees.block(arm.nodes, place)) for arm in both]
                self.pairs.setdefault(scope, []).append(Pair(*branches))


def joint_scope(name, arms):
    scope = ast.Module([node for arm in arms for node in arm.nodes], [])
    scope.name = name
    return scope


def elif_chain(node):
    links = [node]
    while len(links[-1].orelse) == 1 and isinstance(link := links[-1].orelse[0], ast.If):
        if link.col_offset != node.col_offset:  # It's an `if` inside an `else`.
            break
        links.append(link)
    return links


def with_early_exit(arm, rest):
    """If an arm ends by leaving its block, the rest of that block is its `else`."""
    body, rest = without_exit(arm.nodes), without_exit(rest)
    if body and rest and isinstance(arm.nodes[-1], ast.Return | ast.Continue):
        return [arm._replace(nodes=body), Arm(None, rest[0].lineno, None, rest)]
    return [arm]


def without_exit(block):
    """Leaves out a last `return` or `continue` that only serves to skip the other branch."""
    match block:
        case [*rest, ast.Continue() | ast.Return(value=None)]:
            return rest
    return block


def blocks(node):
    if isinstance(node, ast.If):
        links = elif_chain(node)
        return [link.body for link in links] + [links[-1].orelse]
    clauses = getattr(node, "handlers", []) + getattr(node, "cases", [])
    return [getattr(node, field, []) for field in ("body", "orelse", "finalbody")] + [each.body for each in clauses]


def names(tree):
    fields = {ast.Name: "id", ast.Attribute: "attr", ast.arg: "arg"}
    return {getattr(node, fields[type(node)]) for node in ast.walk(tree) if type(node) in fields}


def paths(scope):
    return {path(node) for node in ast.walk(scope)} - {None}


def path(node):
    match node:
        case ast.Name(id=name) | ast.arg(arg=name):
            return name
        case ast.Attribute(value=owner, attr=name) if start := path(owner):
            return f"{start}.{name}"
        case ast.Call(func=callee, args=[], keywords=[]) if start := path(callee):
            return f"{start}()"
    return None
