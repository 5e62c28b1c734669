#!/bin/sh
# Runs the built program on real files: odd ones, and a large one.
set -e

expect() {
  code=0
  "$PROGRAM" "$2" > out 2> errors || code=$?
  test "$code" = "$1"
  test "$(tail -n 1 out)" = "$3"
}

# The code is parsed and never run, and a name can't put escapes on the terminal.
mkdir app
printf 'open("ran", "w")\nif rtl: dx = 1\nelse: dx = 1\n' > "app/$(printf 'סרגל\033[2J').py"
expect 1 app '1 problem in 1 pair of branches, in 1 file.'
test ! -e ran
test "$(grep -c "$(printf '\033')" out)" = 0

# A file that can't be read doesn't pass for a clean one.
mkdir links
ln -s nowhere links/gone.py
expect 2 links '0 problems in 0 pairs of branches, in 0 files. 1 more couldn'\''t be checked.'

# 2,000 small pairs, and one of 2,000 statements. Each has one mistake.
python3 - > large.py <<'END'
for n in range(2000):
    print(f"def place{n}():\n  if rtl: a.x = width - a.width - {n}; pad_left = 1\n  else: a.x = {n}; pad_left = 1")
print("if rtl:\n  dx = 1")
for n in range(2000):
    print(f"  item{n + 1}.x = item{n}.x - item{n + 1}.width - gap")
print("else:\n  dx = 1")
for n in range(2000):
    print(f"  item{n + 1}.x = item{n}.x + item{n}.width + gap")
END
expect 1 large.py '2,001 problems in 2,001 pairs of branches, in 1 file.'

# A row of 200 items whose steps are all split, with one mistake in the middle.
python3 - > row.py <<'END'
print("if rtl:\n  x = width")
for n in range(200):
    print(f"  x -= item{n}.width\n  item{n}.x = x{' + 1' * (n == 100)}\n  x -= gap")
print("else:\n  x = 0")
for n in range(200):
    print(f"  item{n}.x = x\n  x += item{n}.width + gap")
END
expect 1 row.py '1 problem in 1 pair of branches, in 1 file.'

# 2,000 defaults that are each placed by the last, and a value that's squared 60 times. One flip is wrong.
python3 - > chain.py <<'END'
print("gap = gap * gap + 1\n" * 60 + "item0.x = 8")
for n in range(2000):
    print(f"item{n + 1}.x = item{n}.x + item{n}.width + gap")
print("if rtl:")
for n in range(2001):
    print(f"  item{n}.x = width - item{n}.x - item{n}.width{' + 1' * (n == 100)}")
END
expect 1 chain.py '1 problem in 1 pair of branches, in 1 file.'

# One odd line is answered, or its file refused, within 10 seconds.
for line in \
  '"icon.x = " + "f(" * 20 + "a" + ").x" * 20' \
  '"f(width=" * 24 + "a" + ")" * 24 + "; dx = 1"' \
  '"margin_left = " + " * ".join(f"(a{n} + b{n})" for n in range(18))'
do
  python3 -c "line = $line; print(f'if rtl: {line}\nelse: {line}')" > odd.py
  code=0
  timeout 10 "$PROGRAM" odd.py > out 2> errors || code=$?
  test "$code" = 1 || test "$code" = 2
done

# A report that's lost doesn't look like one that was written.
code=0
"$PROGRAM" app > /dev/full 2> errors || code=$?
test "$code" = 2
grep -q 'output was lost' errors
