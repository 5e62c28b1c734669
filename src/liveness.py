"""Finds the variables that nothing can read after a jump, before they're set afresh.

It works back from the end of a function. A variable is *live* where its value may yet be read.
"""
import ast
import copy
from collections import namedtuple

import trees
from directions import LTR, RTL
from trees import FUNCTIONS, LOOPS

JUMPS = ast.Break | ast.Continue | ast.Return | ast.Raise
COMPREHENSIONS = ast.ListComp | ast.SetComp | ast.DictComp | ast.GeneratorExp

# These have finished with a lambda or a generator by the time that they return.
CONSUMERS = {"all", "any", "dict", "join", "list", "max", "min", "next", "sort", "sorted", "sum", "tuple"}

# What's live at the place where each kind of jump lands.
Landings = namedtuple("Landings", "on_break on_continue on_return on_raise")


class Jumps:
    """Goes through a function when it's first asked about, since most have no jump in a branch."""

    def __init__(self, tests):
        self.tests = tests
        self.functions = {}

    def unread_after(self, node, function):
        if not isinstance(node, JUMPS) or not isinstance(function, FUNCTIONS):
            return []
        if function not in self.functions:
            self.functions[function] = Liveness(function, self.tests)
        known = self.functions[function]
        return sorted(known.cursors - known.after_jump.get(node, known.cursors))


class Liveness:
    def __init__(self, function, tests):
        self.tests = tests
        self.cursors = local_cursors(function)
        self.after_jump = {}
        self.at_loop = {}

        # Each pass begins a loop's next round with what the one before found.
        before = None
        while before != self.at_loop:
            before = dict(self.at_loop)
            self.block(function.body, set(), Landings(self.cursors, self.cursors, set(), set()))

        # Once a closure has been made, it may be called at any time.
        captured = set()
        for statement in function.body:
            captured.update(*map(self.reads, closures(statement)))
            for node in ast.walk(statement):
                if node in self.after_jump:
                    self.after_jump[node] = self.after_jump[node] | captured

    def reads(self, node):
        found = free_names(node)
        return self.cursors if "*" in found else self.cursors & found

    def block(self, nodes, live, landings):
        """Returns what's live before a block, given what's `live` after it."""
        for node in reversed(self.with_ifs_joined(nodes)):
            live = self.statement(node, live, landings) | landings.on_raise
        return live

    def with_ifs_joined(self, nodes):
        """Just one of `if rtl` and an `if ltr` right after it runs."""
        joined = []
        for node in nodes:
            both = [each for each in [*joined[-1:], node] if isinstance(each, ast.If) and not each.orelse]
            if {self.tests.direction(each.test) for each in both} == {LTR, RTL}:
                first = joined.pop()
                node = ast.If(ast.Tuple([first.test, node.test]), first.body, node.body, col_offset=-1)
            joined.append(node)
        return joined

    def statement(self, node, live, landings):
        match node:
            case ast.If():
                links = trees.elif_chain(node)
                arms = [self.reads(link.test) | self.block(link.body, live, landings) for link in links]
                return self.block(links[-1].orelse, live, landings).union(*arms)
            case ast.Match(cases=cases):
                arms = [self.reads(trees.without_blocks(case)) | self.block(case.body, live, landings) for case in cases]
                return self.reads(node.subject).union(*arms, [] if takes_anything(cases[-1]) else live)
            case ast.Try() | ast.TryStar():
                return self.attempt(node, live, landings)
            case ast.FunctionDef() | ast.AsyncFunctionDef() | ast.ClassDef():
                return live | self.reads(node)
            case _ if isinstance(node, LOOPS):
                return self.loop(node, live, landings)
            case ast.With(items=items) | ast.AsyncWith(items=items):
                if any(called_name(item.context_expr) == "suppress" for item in items):
                    landings = landings._replace(on_raise=landings.on_raise | live)
                live = self.block(node.body, live, landings)
            case _ if isinstance(node, JUMPS):
                live = self.after_jump[node] = getattr(landings, f"on_{type(node).__name__.lower()}")
        return (live - surely_set(node)) | self.reads(trees.without_blocks(node))

    def loop(self, node, live, landings):
        again = self.at_loop.get(node, set())
        body = self.block(node.body, again, landings._replace(on_break=live, on_continue=again))
        ended = self.block(node.orelse, live, landings)
        if isinstance(node, ast.While):
            is_endless = isinstance(node.test, ast.Constant) and node.test.value
            self.at_loop[node] = self.reads(node.test).union(body, [] if is_endless else ended)
            return self.at_loop[node]
        self.at_loop[node] = (body - surely_set(node)) | ended | landings.on_raise
        return self.at_loop[node] | self.reads(node.iter)

    def attempt(self, node, live, landings):
        if node.finalbody:
            # Every way out goes through the `finally`, and then on to where it was going.
            needed = self.block(node.finalbody, live.union(*landings), landings)
            apart = copy.copy(self)
            apart.after_jump, apart.at_loop = {}, {}
            own = apart.block(node.finalbody, set(), landings)
            live, *others = [own | needed & onward for onward in [live, *landings]]
            landings = Landings(*others)
        caught = [self.reads(trees.without_blocks(each)) | self.block(each.body, live, landings) for each in node.handlers]
        inside = landings._replace(on_raise=landings.on_raise.union(*caught))
        return self.block(node.body, self.block(node.orelse, live, landings), inside)


def local_cursors(function):
    """Returns the variables that a function may step, and that don't outlive it."""
    stepped, shared = set(), set()
    for node in ast.walk(function):
        match node:
            case ast.AugAssign(target=ast.Name(id=name)):
                stepped.add(name)
            case ast.Assign() | ast.AnnAssign():
                stepped |= surely_set(node) & free_names(node)
            case ast.Global(names=names) | ast.Nonlocal(names=names):
                shared.update(names)
    return stepped - shared


def surely_set(node):
    """Returns the variables that a statement or its header always sets. A `:=` may be skipped."""
    match node:
        case ast.Assign(targets=targets) | ast.Tuple(elts=targets) | ast.List(elts=targets):
            return set().union(*map(surely_set, targets))
        case ast.For(target=target) | ast.AsyncFor(target=target) | ast.AnnAssign(target=target, value=ast.AST()):
            return surely_set(target)
        case ast.With(items=items) | ast.AsyncWith(items=items):
            return set().union(*(surely_set(item.optional_vars) for item in items))
        case ast.Name(id=name):
            return {name}
    return set()


def free_names(node):
    """Returns the variables that node reads, apart from its own. A "*" stands for any."""
    found, waiting = set(), [(node, set())]
    while waiting:
        node, own = waiting.pop()
        parts = list(ast.iter_child_nodes(node))
        match node:
            case ast.Name(id=name, ctx=ast.Load()) | ast.AugAssign(target=ast.Name(id=name)) if name not in own:
                found.add(name)
            case ast.Call(func=ast.Name(id="eval" | "exec")) | ast.Call(func=ast.Name(id="locals" | "vars"), args=[]):
                found.add("*")
            case ast.Lambda() | ast.FunctionDef() | ast.AsyncFunctionDef():
                body = node.body if isinstance(node.body, list) else [node.body]
                names = {each.arg for each in ast.iter_child_nodes(node.args) if isinstance(each, ast.arg)}
                waiting += [(part, own) for part in set(parts) - set(body)]
                parts, own = body, own.union(names, *(surely_set(each) for each in body if isinstance(each, ast.stmt)))
            case _ if isinstance(node, COMPREHENSIONS):
                waiting.append((node.generators[0].iter, own))
                own = own.union(*(surely_set(each.target) for each in node.generators))
        waiting += [(part, own) for part in parts]
    return found


def closures(statement):
    nodes = list(ast.walk(statement))
    calls = [node for node in nodes if called_name(node) in CONSUMERS]
    consumed = {value for call in calls for value in call.args + [each.value for each in call.keywords if each.arg == "key"]}
    return [node for node in nodes if isinstance(node, FUNCTIONS | ast.Lambda | ast.GeneratorExp) and node not in consumed]


def called_name(node):
    match node:
        case ast.Call(func=ast.Name(id=name) | ast.Attribute(attr=name)):
            return name
    return None


def takes_anything(case):
    return case.guard is None and isinstance(case.pattern, ast.MatchAs) and case.pattern.pattern is None
