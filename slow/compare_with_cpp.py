#!/usr/bin/env python3
"""Compares the built program with cpp, on random macros, conditions and skipped lines.

Usage: slow/compare_with_cpp.py tmp/main [RUNS]
"""
import random
import subprocess
import sys
import tempfile

CPP = "cpp -P -undef -x assembler-with-cpp".split()
MACROS = ["A", "B", "F", "G", "H"]
NUMBERS = ["0", "1", "2", "3", "63", "64", "1u", "0U", "0x7fffffffffffffff", "0x8000000000000000",
           "0xffffffffffffffff", "'\\xff'", "UNKNOWN", "defined A", "defined(B)", "A"]
OPERATORS = "|| && | ^ & == != << >> <= >= < > + - * / % ,".split()


def tokens(rng, words, depth):
    pieces = []
    for _ in range(rng.randrange(4)):
        if depth > 0 and rng.random() < 0.4:
            arguments = [tokens(rng, words, depth - 1) for _ in range(rng.choice([1, 1, 1, 2]))]
            pieces.append(rng.choice(words + [""]) + "(" + ",".join(arguments) + ")")
        else:
            pieces.append(rng.choice(words))
    return " ".join(pieces)


def macro_source(rng, is_quoted):
    """Outside a string, only a name or numbers can show what the macros gave."""
    words = MACROS + (["a", "1", "@", '"\\n"', "'\"'"] if is_quoted else ["1", "2", "+"])
    lines = []
    for name in MACROS:
        head = rng.choice(["", "", "(x)", "(x)", "(x,y)", "(...)", "(x,...)"])
        own = [word for word in "xy" if word in head] + ["__VA_ARGS__"] * ("..." in head)
        operands = own + MACROS + ["1"]
        extra = own * 2 + ["#" + word for word in own if is_quoted]
        extra += [rng.choice(operands) + " ## " + rng.choice(operands), rng.choice("(),1111")]
        extra += [", ## __VA_ARGS__"] * ("..." in head)
        lines.append(f"#define {name}{head} {tokens(rng, words + extra, 2)}")
    use = tokens(rng, words, 3)
    lines += ["#define S(...) #__VA_ARGS__", "#define X(...) S(__VA_ARGS__)"]
    return "\n".join(lines) + "\n/ { p = " + (f"X({use})" if is_quoted else f"<{use}>") + "; };\n"


def condition(rng, depth):
    kind = rng.randrange(6) if depth > 0 else 0
    if kind == 0:
        return rng.choice(NUMBERS)
    a, b, c = (condition(rng, depth - 1) for _ in range(3))
    if kind == 1:
        return rng.choice("-+~!") + " " + a
    if kind == 2:
        return f"({a} ? {b} : {c})"
    text = f"{a} {rng.choice(OPERATORS)} {b}"
    return text if kind == 3 else f"({text})"


def condition_source(rng):
    value = condition(rng, 3)
    tests = ["< 0", "> 1", "& 1", "& 2", ">> 62 & 1"]
    lines = [f"#if ({value}) {test}\np{at};\n#endif\n" for at, test in enumerate(tests)]
    return "#define A -1\n/ {\n" + "".join(lines) + "};\n"


def branch_source(rng):
    """A skipped line that may begin a branch, though it's seldom written plainly."""
    gaps = [" ", "\t", "\f", "\v", "\0", "/* c */", "/*\n*/", "/\\\n**/", "/**\\\n/", "\\\n"]
    before, after = ("".join(rng.choices(gaps, k=rng.choice([0, 0, 1, 2]))) for _ in range(2))
    word = rng.choice(["else", "elif", "elifdef", "elifndef", "elsewhere", "elifx", "el"])
    cut = rng.randrange(len(word))
    join = rng.choice(["", "", "", "\\\n", "\\ \r\n", "\\\r", "\\\v\n", "\\\0\n"])
    rest = rng.choice(["", " ", " ", " "] + list(",.+-*#?@_1(!$")) + rng.choice(["", "1", "A", "B"])
    line = f"{before}#{after}{word[:cut]}{join}{word[cut:]}{rest}"
    previous = rng.choice(["first;", "it's", "&{", "#include <", "// c", "#unknown"])
    end = rng.choice(["\n", "\r\n", "\r"])
    lines = ["#define B 1", "/ {", "#ifdef A", previous, line, "second; /**/", "#endif", "};", ""]
    return end.join(lines)


def run(command, text):
    with tempfile.NamedTemporaryFile("w") as file:
        file.write(text)
        file.flush()
        return subprocess.run(command + [file.name], capture_output=True, text=True)


def tree(text):
    """cpp may put blanks between tokens that it couldn't paste, so strings are compared without."""
    outcome = run([sys.argv[1], "--only", "tree"], text)
    assert outcome.returncode in (0, 2), (text, outcome)
    lines = outcome.stdout.splitlines()
    return [line.replace(" ", "") if '"' in line else line for line in lines]


def main():
    runs = int(sys.argv[2]) if len(sys.argv) > 2 else 15000
    accepted = different = 0
    for seed in range(runs):
        rng = random.Random(seed)
        text = condition_source(rng) if seed % 3 == 2 else macro_source(rng, seed % 3 == 0)
        cpp = run(CPP, text)
        is_refused = cpp.returncode != 0 or "integer overflow" in cpp.stderr
        expected = [] if is_refused else tree(cpp.stdout)
        accepted += expected != []
        if tree(text) != expected:
            different += 1
            print(f"Seed {seed} differs:\n{text}cpp gives:\n{cpp.stdout}{cpp.stderr}")
    for seed in range(runs // 3):
        text = branch_source(random.Random(seed))
        cpp = run(CPP, text)
        found = tree(text)
        accepted += found != []
        # It may be refused, but mustn't be built as another variant.
        if found != [] and cpp.returncode == 0 and found != tree(cpp.stdout):
            different += 1
            print(f"Branch {seed} differs: {text!r}")
    print(f"{runs + runs // 3} sources, {accepted} accepted, {different} different")
    sys.exit(different > 0)


main()
