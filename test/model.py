#!/usr/bin/env python3
"""Compares the built program, $PROGRAM, with a slow model written from SPEC.md.

The model works in exact fractions and 50-digit decimals, so it can judge R8's bounds on error.
"""
import os
import random
import re
import subprocess
from decimal import Decimal, getcontext
from fractions import Fraction

getcontext().prec = 50

KEY, WEIGHT = (1, 88), (0, 100)
LIMITS = {
    "measure": [KEY, (0, 30000)],
    "weights": [KEY] + [WEIGHT] * 4,
    "ref": [(13, 88), (20000, 5000000)],
    "inharm": [KEY],
    "target": [KEY],
    "table": [],
    "beats": [(1, 76)],
    "reading": [KEY, (20000, 5000000)],
    "forget": [KEY],
    "newpass": [],
    "overpull": [KEY, (0, 50), (0, 100)],
}


def rounded(numerator, denominator):
    size = int(abs(Fraction(numerator, denominator)) + Fraction(1, 2))
    return size if numerator >= 0 else -size


def exactly(text):
    return lambda field: field == str(text)


def within_r8(value, places, largest_frequency):
    slack = Decimal("0.00001") if largest_frequency < 20000 else largest_frequency / 10**9
    return lambda field: (
        re.fullmatch(r"-?(0|[1-9][0-9]*)\.[0-9]{%d}" % places, field)
        and not re.fullmatch(r"-0\.0*", field)
        and abs(Decimal(field) - value) <= Decimal("0.5") / 10**places + slack
    )


class Piano:
    def __init__(self):
        self.measured, self.rows = {}, {1: [1, 1, 1, 0]}
        self.reference, self.millihertz = 49, 440000
        self.readings, self.overpulls = {}, {1: [25, 20]}

    def b(self, k):
        p = max((key for key in self.measured if key <= k), default=min(self.measured))
        q = min((key for key in self.measured if key >= k), default=max(self.measured))
        if p == q:
            return self.measured[p]
        return rounded(self.measured[p] * (q - k) + self.measured[q] * (k - p), q - p)

    def stretch(self, k):
        row = self.rows[max(start for start in self.rows if start <= k)]
        lower, upper = self.b(k), self.b(k + 12)
        ideals = [866 * (lower * (4 * m * m - 1) - upper * (m * m - 1)) for m in (1, 2, 3, 4)]
        return rounded(sum(w * s for w, s in zip(row, ideals)), sum(row))

    def deviation(self, k):
        r = self.reference
        if k > r:
            return self.deviation(k - 12) + self.stretch(k - 12)
        if k < r - 12:
            return self.deviation(k + 12) - self.stretch(k)
        return -rounded(self.stretch(r - 12) * (r - k), 12)

    def partial(self, k, n):
        octaves = Decimal(k - self.reference) / 12 + Decimal(self.deviation(k)) / 1200000000
        first = Decimal(self.millihertz) / 1000 * 2**octaves
        return n * first * 2 ** (Decimal(866 * self.b(k) * (n * n - 1)) / 1200000000)

    def target(self, k):
        cents = Decimal(rounded(self.deviation(k), 1000)).scaleb(-3)
        hertz = self.partial(k, 1)
        return [exactly(k), exactly(self.b(k)), exactly(cents), within_r8(hertz, 3, hertz)]

    def beats(self, k):
        pairs = [(self.partial(k + 12, m), self.partial(k, 2 * m)) for m in (1, 2, 3, 4)]
        return [exactly(k)] + [within_r8(up - low, 2, max(up, low)) for up, low in pairs]

    def refusal(self, name, fields):
        if name not in LIMITS:
            return "unknown"
        if len(fields) < len(LIMITS[name]):
            return "missing"
        if len(fields) > len(LIMITS[name]) or not all(re.fullmatch("[0-9]+", f) for f in fields):
            return "malformed"
        if not all(low <= int(f) <= high for f, (low, high) in zip(fields, LIMITS[name])):
            return "range"
        if name == "weights" and not any(int(f) for f in fields[1:]):
            return "zero"
        if name in ("inharm", "target", "table", "beats") and not self.measured:
            return "unmeasured"
        if name == "forget" and int(fields[0]) not in self.readings:
            return "unread"
        return None

    def answer(self, line):
        """Returns the lines to be printed, each as a list with a check for each field."""
        words = [word for word in line.split(" ") if word]
        if not words or words[0].startswith("#"):
            return []
        name, fields = words[0], words[1:]
        if word := self.refusal(name, fields):
            return [[exactly("error"), exactly(word)]]
        if name == "table":
            return [self.target(k) for k in range(1, 89)]
        if name == "newpass":
            self.readings = {}
            return [[exactly("ok")]]

        key, *values = map(int, fields)
        if name == "inharm":
            return [[exactly(key), exactly(self.b(key))]]
        if name == "target":
            return [self.target(key)]
        if name == "beats":
            return [self.beats(key)]
        if name == "measure":
            self.measured[key] = values[0]
        elif name == "weights":
            self.rows[key] = values
        elif name == "reading":
            self.readings[key] = values[0]
        elif name == "forget":
            del self.readings[key]
        elif name == "overpull":
            self.overpulls[key] = values
        else:
            self.reference, self.millihertz = key, values[0]
        return [[exactly("ok")]]


def check(session):
    run = subprocess.run([os.environ["PROGRAM"]], input=session.encode(), capture_output=True)
    assert (run.returncode, run.stderr) == (0, b""), (session, run)
    *printed, rest = run.stdout.decode().split("\n")

    piano = Piano()
    expected = [(line, e) for line in re.split("\r?\n", session) for e in piano.answer(line)]
    assert (len(printed), rest) == (len(expected), ""), (session, printed)
    for text, (line, checks) in zip(printed, expected):
        fields = text.split(" ")
        is_right = len(fields) == len(checks) and all(c(f) for c, f in zip(checks, fields))
        assert is_right, f"{line!r} printed {text!r} in {session!r}"


def random_line(rng):
    name = rng.choices(list(LIMITS), weights=[20, 10, 6, 6, 12, 1, 12, 14, 6, 1, 8])[0]
    words = [name]
    for low, high in LIMITS[name]:
        small = rng.randint(low, low + (high - low) // 20)
        number = rng.choice([low, high, small, rng.randint(low, high), rng.randint(low, high)])
        words.append("0" * rng.choice([0, 0, 0, 30]) + str(number))
    while rng.random() < 0.2:
        odd = ["", "#", "x", "-1", "1\t", "1\r", "0", "89", "101", "9" * 25, str(2**64 + 49), "1 1"]
        words[rng.randrange(len(words))] = rng.choice(odd)
    gap = " " * rng.randint(1, 2)
    return rng.choice(["", gap]) + gap.join(words) + rng.choice(["", gap])


def main():
    # These reach the highest and lowest frequencies, and the widest and narrowest octaves.
    every_query = "table\n" + "".join(f"beats {key}\n" for key in range(1, 77))
    for reference in ("13 5000000", "88 20000"):
        for measured in ("1 30000", "76 30000\nmeasure 77 0", "1 0\nmeasure 12 0\nmeasure 13 30000"):
            check(f"ref {reference}\nmeasure {measured}\nweights 1 0 0 0 100\n{every_query}")

    rng = random.Random(440)
    for _ in range(200):
        lines = [random_line(rng) + rng.choice(["\n", "\r\n"]) for _ in range(rng.randint(1, 200))]
        check("".join(lines) + random_line(rng) + rng.choice(["", "\r"]))


main()
