#!/usr/bin/env python3
"""Compares the built program, $PROGRAM, with a slow model written from SPEC.md.

The model works in exact fractions and 50-digit decimals, so it can judge R8's bounds on error.
"""
import os
import random
import re
import subprocess
from decimal import Decimal, getcontext
from fractions import Fraction

getcontext().prec = 50

KEY, WEIGHT = (1, 88), (0, 100)
LIMITS = {
    "measure": [KEY, (0, 30000)],
    "weights": [KEY] + [WEIGHT] * 4,
    "ref": [(13, 88), (20000, 5000000)],
    "sharpen": [KEY, (0, 50000)],
    "flatten": [KEY, (0, 50000)],
    "inharm": [KEY],
    "target": [KEY],
    "table": [],
    "beats": [(1, 76)],
    "reading": [KEY, (20000, 5000000)],
    "forget": [KEY],
    "newpass": [],
    "overpull": [KEY, (0, 50), (0, 100)],
    "pull": [KEY],
    "pulls": [],
}


def rounded(numerator, denominator):
    size = int(abs(Fraction(numerator, denominator)) + Fraction(1, 2))
    return size if numerator >= 0 else -size


def exactly(text):
    return lambda field: field == str(text)


def in_cents(microcents):
    return exactly(Decimal(rounded(microcents, 1000)).scaleb(-3))


def interpolated(values, k):
    p = max((key for key in values if key <= k), default=min(values))
    q = min((key for key in values if key >= k), default=max(values))
    if p == q:
        return values[p]
    return rounded(values[p] * (q - k) + values[q] * (k - p), q - p)


def rests_on_suspect(offsets, k):
    if k in offsets:
        used = [k]
    else:
        used = sorted(key for key in offsets if key < k)[-1:] + sorted(key for key in offsets if key > k)[:1]
    return any(abs(offsets[key]) > 600 * 10**6 for key in used)


def keys_of_note(k):
    return [*range(k, 0, -12), *range(k + 12, 89, 12)]


def within_r8(value, places, largest_frequency):
    slack = Decimal("0.00001") if largest_frequency < 20000 else largest_frequency / 10**9
    return lambda field: (
        re.fullmatch(r"-?(0|[1-9][0-9]*)\.[0-9]{%d}" % places, field)
        and not re.fullmatch(r"-0\.0*", field)
        and abs(Decimal(field) - value) <= Decimal("0.5") / 10**places + slack
    )


class Piano:
    def __init__(self):
        self.measured, self.rows = {}, {1: [1, 1, 1, 0]}
        self.reference, self.millihertz = 49, 440000
        self.readings, self.overpulls = {}, {1: [25, 20]}
        self.shifts = {k: 0 for k in range(1, 89)}

    def b(self, k):
        return interpolated(self.measured, k)

    def stretch(self, k):
        row = self.rows[max(start for start in self.rows if start <= k)]
        lower, upper = self.b(k), self.b(k + 12)
        ideals = [866 * (lower * (4 * m * m - 1) - upper * (m * m - 1)) for m in (1, 2, 3, 4)]
        return rounded(sum(w * s for w, s in zip(row, ideals)), sum(row))

    def unshifted(self, k):
        r = self.reference
        if k > r:
            return self.unshifted(k - 12) + self.stretch(k - 12)
        if k < r - 12:
            return self.unshifted(k + 12) - self.stretch(k)
        return -rounded(self.stretch(r - 12) * (r - k), 12)

    def deviation(self, k):
        return self.unshifted(k) + self.shifts[k] - self.shifts[self.reference]

    def partial(self, k, n):
        octaves = Decimal(k - self.reference) / 12 + Decimal(self.deviation(k)) / 1200000000
        first = Decimal(self.millihertz) / 1000 * 2**octaves
        return n * first * 2 ** (Decimal(866 * self.b(k) * (n * n - 1)) / 1200000000)

    def target(self, k):
        hertz = self.partial(k, 1)
        return [exactly(k), exactly(self.b(k)), in_cents(self.deviation(k)), within_r8(hertz, 3, hertz)]

    def beats(self, k):
        pairs = [(self.partial(k + 12, m), self.partial(k, 2 * m)) for m in (1, 2, 3, 4)]
        return [exactly(k)] + [within_r8(up - low, 2, max(up, low)) for up, low in pairs]

    def read_offset(self, k):
        ratio = Decimal(self.readings[k]) / 1000 / self.partial(k, 1)
        return rounded(Fraction(1200000000 * ratio.ln() / Decimal(2).ln()), 1)

    def pulls(self, keys):
        offsets = {k: self.read_offset(k) for k in self.readings}
        return [self.pull(k, interpolated(offsets, k), rests_on_suspect(offsets, k)) for k in keys]

    def pull(self, k, offset, is_suspect):
        percent, limit = self.overpulls[max(start for start in self.overpulls if start <= k)]
        pull, mark = rounded(-offset * percent, 100), []
        if abs(pull) > limit * 10**6:
            pull, mark = (limit if pull > 0 else -limit) * 10**6, [exactly("limited")]
        if is_suspect:
            mark.append(exactly("suspect"))
        hertz = self.partial(k, 1) * 2 ** (Decimal(pull) / 1200000000)
        cents = [in_cents(n) for n in (offset, pull, self.deviation(k) + pull)]
        return [exactly(k)] + cents + [within_r8(hertz, 3, hertz)] + mark

    def refusal(self, name, fields):
        if name not in LIMITS:
            return "unknown"
        if len(fields) < len(LIMITS[name]):
            return "missing"
        if len(fields) > len(LIMITS[name]) or not all(re.fullmatch("[0-9]+", f) for f in fields):
            return "malformed"
        if not all(low <= int(f) <= high for f, (low, high) in zip(fields, LIMITS[name])):
            return "range"
        if name == "weights" and not any(int(f) for f in fields[1:]):
            return "zero"
        if name in ("inharm", "target", "table", "beats", "pull", "pulls") and not self.measured:
            return "unmeasured"
        if name in ("pull", "pulls") and not self.readings:
            return "unread"
        if name == "forget" and int(fields[0]) not in self.readings:
            return "unread"
        return None

    def answer(self, line):
        """Returns the lines to be printed, each as a list with a check for each field."""
        words = [word for word in line.split(" ") if word]
        if not words or words[0].startswith("#"):
            return []
        name, fields = words[0], words[1:]
        if word := self.refusal(name, fields):
            return [[exactly("error"), exactly(word)]]
        if name == "table":
            return [self.target(k) for k in range(1, 89)]
        if name == "pulls":
            return self.pulls(range(1, 89))
        if name == "newpass":
            self.readings = {}
            return [[exactly("ok")]]

        key, *values = map(int, fields)
        if name == "inharm":
            return [[exactly(key), exactly(self.b(key))]]
        if name == "target":
            return [self.target(key)]
        if name == "beats":
            return [self.beats(key)]
        if name == "pull":
            return self.pulls([key])
        if name == "measure":
            self.measured[key] = values[0]
        elif name == "weights":
            self.rows[key] = values
        elif name in ("sharpen", "flatten"):
            for k in keys_of_note(key):
                self.shifts[k] = values[0] * (1000 if name == "sharpen" else -1000)
        elif name == "reading":
            self.readings[key] = values[0]
        elif name == "forget":
            del self.readings[key]
        elif name == "overpull":
            self.overpulls[key] = values
        else:
            self.reference, self.millihertz = key, values[0]
        return [[exactly("ok")]]


def check(session):
    run = subprocess.run([os.environ["PROGRAM"]], input=session.encode(), capture_output=True)
    assert (run.returncode, run.stderr) == (0, b""), (session, run)
    *printed, rest = run.stdout.decode().split("\n")

    piano = Piano()
    expected = [(line, e) for line in re.split("\r?\n", session) for e in piano.answer(line)]
    assert (len(printed), rest) == (len(expected), ""), (session, printed)
    for text, (line, checks) in zip(printed, expected):
        fields = text.split(" ")
        is_right = len(fields) == len(checks) and all(c(f) for c, f in zip(checks, fields))
        assert is_right, f"{line!r} printed {text!r} in {session!r}"


def random_line(rng):
    name = rng.choices(list(LIMITS), weights=[20, 10, 6, 5, 5, 6, 12, 1, 12, 14, 6, 1, 8, 12, 1])[0]
    words = [name]
    for low, high in LIMITS[name]:
        small = rng.randint(low, low + (high - low) // 20)
        number = rng.choice([low, high, small, rng.randint(low, high), rng.randint(low, high)])
        words.append("0" * rng.choice([0, 0, 0, 30]) + str(number))
    while rng.random() < 0.2:
        odd = ["", "#", "x", "-1", "1\t", "1\r", "0", "89", "101", "9" * 25, str(2**64 + 49), "1 1"]
        words[rng.randrange(len(words))] = rng.choice(odd)
    gap = " " * rng.randint(1, 2)
    return rng.choice(["", gap]) + gap.join(words) + rng.choice(["", gap])


def random_pitch_raise(rng):
    """Unlike random lines, most of its readings are near their targets. The rest are about 600 cents off."""
    lines = [f"measure {rng.randint(1, 88)} {rng.randint(0, 3000)}" for _ in range(3)]
    for _ in range(4):
        keys = rng.sample(range(1, 89), rng.choice([1, 2, 5, 20]))
        for key in keys:
            cents = 100 * (key - 49) + rng.uniform(-120, 30)
            lines.append(f"reading {key} {round(440000 * 2 ** (cents / 1200))}")
        if rng.random() < 0.5:
            key = rng.randint(13, 76)
            cents = 100 * (key - 49) + rng.choice([-1, 1]) * rng.uniform(500, 700)
            lines.append(f"reading {key} {round(440000 * 2 ** (cents / 1200))}")
        lines.append(f"overpull {rng.randint(1, 88)} {rng.randint(0, 50)} {rng.randint(0, 100)}")
        lines.append(f"{rng.choice(['sharpen', 'flatten'])} {keys[-1]} {rng.randint(0, 50000)}")
        lines += ["pulls", f"forget {keys[0]}", f"ref 49 {rng.randint(435000, 445000)}", "pulls"]
        lines.append(rng.choice(["newpass", random_line(rng)]))
    return "\n".join(lines)


def main():
    # These reach the highest and lowest frequencies, and the widest and narrowest octaves.
    every_query = "table\n" + "".join(f"beats {key}\n" for key in range(1, 77))
    for low, high in ((20000, 5000000), (5000000, 20000)):
        every_query += f"overpull 1 50 100\nreading 1 {low}\nreading 88 {high}\npulls\n"
    for reference, millihertz in ((13, 5000000), (88, 20000)):
        queries = every_query
        for verb, opposite in (("sharpen", "flatten"), ("flatten", "sharpen")):
            queries += "".join(f"{verb} {key} 50000\n" for key in range(1, 13)) + every_query
            queries += f"{opposite} {reference} 50000\n{every_query}"
        for measured in ("1 30000", "76 30000\nmeasure 77 0", "1 0\nmeasure 12 0\nmeasure 13 30000"):
            check(f"ref {reference} {millihertz}\nmeasure {measured}\nweights 1 0 0 0 100\n{queries}")

    rng = random.Random(440)
    for _ in range(250):
        lines = [random_line(rng) + rng.choice(["\n", "\r\n"]) for _ in range(rng.randint(1, 200))]
        check("".join(lines) + random_line(rng) + rng.choice(["", "\r"]))
    for _ in range(20):
        check(random_pitch_raise(rng))


main()
