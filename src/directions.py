"""Recognizes the tests that choose between the two layouts."""
import ast
import re

# A direction is named by whether it's right-to-left, and None is neither.
LTR, RTL = False, True

# What may follow the direction in a flag's name, as in rtl_mode.
FLAG_ENDINGS = {"mode", "layout", "enabled"}


def words(text):
    return tuple(word.lower() for word in re.findall(r"[A-Z]+(?![a-z])|[A-Z]?[^\W\d_A-Z]+|\d+", text))


def opposite(direction):
    return None if direction is None else not direction


class Tests:
    def __init__(self, directions):
        # The direction that each phrase names, such as ("right", "to", "left").
        self.phrases = {words(name): LTR for name in directions.ltr} | {words(name): RTL for name in directions.rtl}
        self.phrases.pop((), None)

    def direction(self, test):
        """Returns the direction that the test is true of."""
        match test:
            case ast.UnaryOp(op=ast.Not(), operand=operand):
                return opposite(self.direction(operand))
            case ast.Compare(left=left, ops=[ast.Eq() | ast.Is() | ast.In()], comparators=[right]):
                return self.of_equality(left, right)
            case ast.Compare(left=left, ops=[ast.NotEq() | ast.IsNot() | ast.NotIn()], comparators=[right]):
                return opposite(self.of_equality(left, right))
            case ast.Call(func=ast.Attribute(attr="startswith" | "get"), args=[key, *_]):
                return self.of_value(key)
            case ast.Call(func=callee):
                return self.direction(callee)
            case ast.Name(id=name) | ast.Attribute(attr=name) | ast.Subscript(slice=ast.Constant(value=str(name))):
                name = words(name)
                return self.of_ending(name[:-1] if name and name[-1] in FLAG_ENDINGS else name)
        return None

    def involves_direction(self, test):
        """Whether a test asks for the direction, if only among other things, as `rtl and wide` does."""
        match test:
            case ast.BoolOp(values=parts):
                return any(map(self.involves_direction, parts))
            case ast.UnaryOp(op=ast.Not(), operand=operand):
                return self.involves_direction(operand)
        return self.direction(test) is not None

    def of_equality(self, left, right):
        if isinstance(right, ast.Constant) and isinstance(right.value, bool):
            return self.direction(left) if right.value else opposite(self.direction(left))
        if isinstance(right, ast.Constant) and not isinstance(right.value, str):
            return None
        direction = self.of_value(right)
        return self.of_value(left) if direction is None else direction

    def of_value(self, value):
        """Returns the direction that a value such as "he_IL" or Qt.RightToLeft stands for."""
        match value:
            case ast.Constant(value=str(text)):
                is_locale = re.fullmatch(r"[a-z]{2}[-_][A-Za-z]{2}(\.\S+)?", text)
                return self.phrases.get(words(text[:2] if is_locale else text))
            case ast.MatchValue(value=inner):
                return self.of_value(inner)
            case ast.Tuple(elts=items) | ast.List(elts=items) | ast.Set(elts=items) | ast.MatchOr(patterns=items):
                return common(map(self.of_value, items))
            case ast.Name(id=name) | ast.Attribute(attr=name):
                return self.of_ending(words(name))
        return None

    def of_ending(self, name):
        return next((self.phrases[name[at:]] for at in range(len(name)) if name[at:] in self.phrases), None)

    def split_name(self, name):
        """Returns the direction in a function's name and the rest of that name, or None."""
        name = words(name)
        for phrase, direction in self.phrases.items():
            for at in range(len(name)):
                if name[at:at + len(phrase)] == phrase:
                    return direction, "_".join(name[:at] + name[at + len(phrase):])
        return None


def common(directions):
    """Returns the one direction among these, passing over those that have none."""
    found = set(directions) - {None}
    return found.pop() if len(found) == 1 else None
