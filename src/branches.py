"""Finds the left-to-right and right-to-left branches in a module, and pairs them."""
import ast
from collections import namedtuple

import trees
from directions import LTR, RTL
from liveness import Jumps
from overrides import gather, local_variables
from stet import Branch, Default, Direction, Layout, Loop, Mark, Module, Override, Pair, Scope
from trees import FUNCTIONS, LOOPS

# One choice of an if or a match statement, or a whole function. The direction is None for an `else`.
Arm = namedtuple("Arm", "direction line mark nodes function", defaults=[None])

# A block, the function or module that it's in, and the kind of exit that reaching its end comes to, if any.
Block = namedtuple("Block", "nodes scope ending")


class Finder:
    def __init__(self, tests, marks):
        self.tests = tests
        self.marks = marks
        self.jumps = Jumps(tests)
        self.paired_nodes = set()
        self.pairs = {}  # By the function or module that they're in.
        self.layouts = {}  # Likewise.
        self.unpaired_lines = []

    def module(self, tree):
        waiting = [Block(tree.body, tree, None)]
        while waiting:
            waiting += self.search(*waiting.pop())
        scopes = [self.scope(node) for node in self.pairs | self.layouts]
        outside = [node for node in ast.walk(tree) if node not in self.paired_nodes]
        fixed_items = self.marks.fixed_items(outside, tree)
        return Module(scopes, sorted(names(tree)), fixed_items, sorted(self.unpaired_lines))

    def scope(self, node):
        layouts = sorted(self.layouts.get(node, []), key=lambda layout: layout.overrides[0].line)
        variables = sorted(local_variables(node)) if layouts else []
        return Scope(self.pairs.get(node, []), sorted(paths(node)), loops(node), layouts, variables)

    def search(self, block, scope, ending):
        """Pairs the branches that start in block, and returns the blocks inside it."""
        self.pair_ifs(block, scope, ending)
        self.pair_conditionals(block, scope)
        self.pair_functions(block)
        for node in block:
            if isinstance(node, ast.Match):
                self.pair(self.match_arms(node), scope)
        return [
            Block(inner, node if isinstance(node, FUNCTIONS) else scope, ending_of(inner, node, following))
            for node, following in zip(block, [*map(bare_exit, block[1:]), ending]) for inner in blocks(node)
        ]

    def pair_ifs(self, block, scope, ending):
        all_arms = [self.if_arms(node) if isinstance(node, ast.If) else [] for node in block] + [[]]
        overrides = {}
        for index, node in enumerate(block):
            arms, following = all_arms[index], all_arms[index + 1]
            if len(arms) == len(following) == 1 and arms[0].direction != following[0].direction:
                arms, all_arms[index + 1] = arms + following, []
            elif len(arms) == 1 and not node.orelse:
                arms = with_early_exit(arms[0], block[index + 1:], ending)
                if len(arms) == 1:
                    overrides[node] = without_idle_exit(arms[0], block[index + 1:index + 2], ending)
            self.pair(arms, scope)
        for run in gather(block, overrides) if overrides else []:
            direction = Direction.rtl if run[0].arm.direction is RTL else Direction.ltr
            self.layouts.setdefault(scope, []).append(Layout(direction, [self.override(*found, scope) for found in run]))

    def override(self, arm, test, nodes, scope):
        place = self.place(arm, scope, Mark.fixed if arm.mark is Mark.fixed else None)
        defaults, tested = [], paths(test)
        for node in nodes:
            is_chosen = any(map(self.chooses, ast.walk(node)))
            # What the `if` tests decides the direction, and so isn't mirrored.
            decides = any(path(target) in tested for target in getattr(node, "targets", [getattr(node, "target", None)]))
            written = self.chosen(node, not arm.direction) if is_chosen else node
            statements = trees.block([written], place._replace(mark=Mark.fixed) if decides else place)
            defaults += [Default(statement, is_chosen) for statement in statements]
        return Override(arm.line, arm.mark is Mark.ignore, defaults, trees.block(arm.nodes, place))

    def pair_conditionals(self, block, scope):
        """Makes one pair of the statements that have `a if rtl else b` in them, since one may mirror another."""
        nodes = [node for node in block if not any(blocks(node)) and any(map(self.chooses, ast.walk(node)))]
        if nodes:
            self.paired_nodes.update(nodes)
            arms = [Arm(side, nodes[0].lineno, None, [self.chosen(node, side) for node in nodes]) for side in (LTR, RTL)]
            self.pair(arms, scope)

    def chooses(self, node):
        return isinstance(node, ast.IfExp) and self.tests.direction(node.test) is not None

    def chosen(self, node, direction):
        """Returns a copy of node, with each choice made as it would be in that direction."""
        if isinstance(node, list):
            return [self.chosen(item, direction) for item in node]
        if not isinstance(node, ast.AST):
            return node
        if self.chooses(node):
            return self.chosen(node.body if self.tests.direction(node.test) is direction else node.orelse, direction)
        fields = {field: self.chosen(value, direction) for field, value in ast.iter_fields(node)}
        return ast.copy_location(type(node)(**fields), node)

    def pair_functions(self, block):
        """Pairs functions such as place_ltr and place_rtl."""
        by_name = {}
        for node in block:
            if isinstance(node, FUNCTIONS) and (found := self.tests.split_name(node.name)):
                direction, rest = found
                underscores = len(node.name) - len(node.name.lstrip("_"))
                arm = Arm(direction, node.lineno, self.marks.of(node), node.body, node)
                by_name.setdefault((underscores, rest), []).append(arm)
        for (_, rest), arms in by_name.items():
            if rest != "is" and {arm.direction for arm in arms} == {LTR, RTL}:
                self.pair(arms, joint_scope(rest, arms))

    def match_arms(self, node):
        arms = []
        for case in node.cases:
            direction = self.tests.of_value(case.pattern)
            is_default = isinstance(case.pattern, ast.MatchAs) and case.pattern.pattern is None
            arm = Arm(direction, case.pattern.lineno, self.marks.of(case) or self.marks.of(node), case.body)
            if case.guard is None and (direction is not None or is_default and arms):
                arms.append(arm)
            elif direction is not None or arms or self.tests.involves_direction(case.guard):
                self.note([arm])
        return arms

    def if_arms(self, node):
        """Lists the arms that may be paired, and notes any others that depend on the direction."""
        arms = []
        for link in trees.elif_chain(node):
            arm = Arm(self.tests.direction(link.test), link.lineno, self.marks.of(link), link.body)
            if arm.direction is not None:
                arms.append(arm)
            elif len(arms) == 1 and is_same_if(arms[0].nodes, link):
                return arms + [Arm(None, link.lineno, None, [link])]
            elif (arms or self.tests.involves_direction(link.test)) and self.marks.of(node) is None:
                self.note([arm])
        if arms and (otherwise := link.orelse):
            arms.append(Arm(None, otherwise[0].lineno, self.marks.of_else(link.body, otherwise), otherwise))
        return arms

    def note(self, arms):
        self.unpaired_lines += [arm.line for arm in arms if arm.mark is None]

    def pair(self, arms, scope):
        """Compares each arm with the first one of the other direction, which may be the `else`."""
        self.paired_nodes.update(inner for arm in arms for node in arm.nodes for inner in ast.walk(node))
        otherwise = [arm for arm in arms if arm.direction is None]
        ltr = [arm for arm in arms if arm.direction is LTR] or otherwise
        rtl = [arm for arm in arms if arm.direction is RTL] or otherwise
        if not ltr or not rtl:
            return self.note(arms)
        for both in [(ltr[0], arm) for arm in rtl] + [(arm, rtl[0]) for arm in ltr[1:]]:
            if all(arm.mark is not Mark.ignore for arm in both):
                branches = [self.branch(arm, scope, both[0].mark or both[1].mark) for arm in both]
                self.pairs.setdefault(scope, []).append(Pair(*branches))

    def place(self, arm, scope, mark):
        return trees.Place(getattr(scope, "name", ""), arm.function or scope, self.jumps, self.marks, mark)

    def branch(self, arm, scope, mark):
        place = self.place(arm, scope, mark)
        parameters = trees.parameters(arm.function, mark) if arm.function else []
        return Branch(arm.line, trees.block(arm.nodes, place), parameters)


def joint_scope(name, arms):
    scope = ast.Module([node for arm in arms for node in arm.nodes], [])
    scope.name = name
    return scope


def is_same_if(block, link):
    """Whether a block is just an `if` with the test of an `elif`, which is then the other branch."""
    return len(block) == 1 and isinstance(block[0], ast.If) and ast.dump(block[0].test) == ast.dump(link.test)


def with_early_exit(arm, rest, ending):
    """If an arm ends by leaving its block, the rest of that block is its `else`."""
    if not (isinstance(arm.nodes[-1], ast.Return | ast.Continue) and without_exit(arm.nodes) and without_exit(rest)):
        return [arm]
    # Where both end up in one place, the exit only serves to skip the other branch.
    if bare_exit(arm.nodes[-1]) is (bare_exit(rest[-1]) or ending):
        arm, rest = arm._replace(nodes=without_exit(arm.nodes)), without_exit(rest)
    return [arm, Arm(None, rest[0].lineno, None, rest)]


def without_idle_exit(arm, following, ending):
    """Leaves out an exit that skips nothing."""
    is_idle = bare_exit(arm.nodes[-1]) is (bare_exit(following[0]) if following else ending)
    return arm._replace(nodes=without_exit(arm.nodes)) if is_idle else arm


def bare_exit(node):
    """Returns the class of a `continue`, or of a `return` with no value."""
    match node:
        case ast.Continue() | ast.Return(value=None):
            return type(node)
    return None


def without_exit(block):
    return block[:-1] if block and bare_exit(block[-1]) else block


def ending_of(block, node, following):
    """Returns the exit that reaching the end of one of node's blocks comes to, given the one after node."""
    match node:
        case ast.FunctionDef() | ast.AsyncFunctionDef():
            return ast.Return
        case ast.For() | ast.AsyncFor() | ast.While() if block is node.body:
            return ast.Continue
        case ast.Try() | ast.TryStar() if block is node.body and node.orelse:
            return None
    return following


def blocks(node):
    if isinstance(node, ast.If):
        links = trees.elif_chain(node)
        return [link.body for link in links] + [links[-1].orelse]
    clauses = getattr(node, "handlers", []) + getattr(node, "cases", [])
    return [getattr(node, field, []) for field in ("body", "orelse", "finalbody")] + [each.body for each in clauses]


def names(tree):
    fields = {ast.Name: "id", ast.Attribute: "attr", ast.arg: "arg"}
    return {getattr(node, fields[type(node)]) for node in ast.walk(tree) if type(node) in fields}


def loops(scope):
    return [
        Loop(node.lineno, node.end_lineno, sorted(variables_set(node)), sorted(set(stepped(node)) - {None}))
        for node in ast.walk(scope) if isinstance(node, LOOPS)
    ]


def stepped(tree):
    for node in ast.walk(tree):
        match node:
            case ast.AugAssign(target=target, op=ast.Add() | ast.Sub()):
                yield path(target)
            case ast.Assign():
                for target, value in trees.assignments(node):
                    terms = trees.chain(value, ast.Add | ast.Sub)
                    added = [path(term) for operator, term in terms if not isinstance(operator, ast.Sub)]
                    if len(terms) > 1 and path(target) in added:
                        yield path(target)


def variables_set(tree):
    return {node.id for node in ast.walk(tree) if isinstance(node, ast.Name) and isinstance(node.ctx, ast.Store)}


def paths(scope):
    return {path(node) for node in ast.walk(scope)} - {None}


def path(node):
    match node:
        case ast.Name(id=name) | ast.arg(arg=name):
            return name
        case ast.Attribute(value=owner, attr=name) if start := path(owner):
            return f"{start}.{name}"
        case ast.Call(func=callee, args=[], keywords=[]) if start := path(callee):
            return f"{start}()"
    return None
