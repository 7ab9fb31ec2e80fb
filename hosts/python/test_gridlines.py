"""Calls the built package, and checks its printed ticks with Python's own exact fractions."""
import math
import random
import re
import struct
import sys
import unittest
from fractions import Fraction

from stet_gridlines import Axis, Kind, Level, Limit, Plot, Problem, layout

UNITS = {
    Kind.plain: {"": 1},
    Kind.count: {"": 1, "k": 10**3, "M": 10**6, "G": 10**9, "T": 10**12},
    Kind.seconds: {
        " ns": Fraction(1, 10**9), " µs": Fraction(1, 10**6), " ms": Fraction(1, 10**3),
        " s": 1, " min": 60, " h": 3600, " d": 86400,
    },
    Kind.bytes: {
        " B": 1, " KiB": 2**10, " MiB": 2**20, " GiB": 2**30, " TiB": 2**40, " PiB": 2**50,
    },
    Kind.degrees: {"°": 1},
}


def exact(value):
    return Fraction(repr(value))


def read_label(label, kind):
    if label == "0":
        return 0
    number, unit = re.fullmatch(r"(-?[0-9.]+)(.*)", label).groups()
    return Fraction(number) * UNITS[kind][unit]


def any_float(rng):
    while True:
        [value] = struct.unpack("d", rng.randbytes(8))
        if math.isfinite(value):
            return value


def any_axis(rng, **options):
    a = any_float(rng)
    b = rng.choice([a, math.nextafter(a, 0), a * rng.uniform(-1, 1), any_float(rng)])
    return Axis(min(a, b), max(a, b), rng.uniform(8, 20), level=rng.choice([None, 0.0]), **options)


class Layouts(unittest.TestCase):
    def check_rules(self, plot, axes):
        chosen = layout(plot, axes)
        pitch = exact(plot.height) / (chosen.tick_count - 1)
        self.assertGreaterEqual(chosen.tick_count, plot.min_ticks)
        self.assertEqual(len(chosen.scales), len(axes))
        for axis, scale in zip(axes, chosen.scales):
            step = Fraction(scale.step.text())
            ticks = [Fraction(tick.text()) for tick in scale.ticks]
            low, high = exact(axis.low), exact(axis.high)
            self.assertEqual(ticks, [ticks[0] + row * step for row in range(chosen.tick_count)])
            self.assertEqual(ticks[0] % step, 0)
            self.assertEqual([read_label(label, axis.kind) for label in scale.labels], ticks)
            self.assertTrue(ticks[0] <= low and high <= ticks[-1])
            self.assertEqual(scale.share, float((high - low) / (ticks[-1] - ticks[0])))
            self.assertGreaterEqual(pitch, exact(axis.label_height) * exact(plot.label_spacing))
            if axis.level is not None:
                self.assertEqual(ticks[chosen.level._0], exact(axis.level))

    def test_floats_of_every_size(self):
        rng = random.Random(1)
        for _ in range(1000):
            axes = [any_axis(rng) for _ in range(rng.randint(1, 4))]
            self.check_rules(Plot(rng.uniform(80, 600)), axes)

    def test_kinds_with_floats_of_every_size(self):
        rng = random.Random(2)
        for _ in range(300):
            axes = [any_axis(rng, kind=rng.choice(list(Kind))) for _ in range(rng.randint(1, 4))]
            self.check_rules(Plot(rng.uniform(80, 600)), axes)

    def test_every_unit_of_every_kind(self):
        for power in range(-35, 70):
            axes = [Axis(-(2.0**power), 3 * 2.0**power, 12, level=0, kind=kind) for kind in Kind]
            self.check_rules(Plot(400), axes)

    def test_every_kind_with_the_widest_range_and_the_largest_max_ticks(self):
        most = sys.float_info.max
        axes = [Axis(-most, most, 0, level=0, kind=kind) for kind in Kind]
        self.check_rules(Plot(400, max_ticks=2**63 - 1), axes)

    def test_many_axes_with_the_widest_range_and_the_most_ticks(self):
        widest = Axis(-sys.float_info.max, sys.float_info.max, 1, level=0)
        lopsided = Axis(-5e-324, sys.float_info.max, 1, level=0)
        self.check_rules(Plot(1e6), [widest, lopsided] * 10)

    def test_level_axes_with_no_labels_and_the_largest_max_ticks(self):
        axes = [Axis(41, 143, 0, level=0), Axis(-9.4, 27.6, 0, level=0)]
        self.check_rules(Plot(400, max_ticks=2**63 - 1), axes)

    def test_a_limit_is_named(self):
        rain = Axis(41, 143, 13, level=0, fixed_min=0)
        chosen = layout(Plot(260), [rain, Axis(-9.4, 27.6, 13, level=0)])
        self.assertEqual(chosen.level, Level.prevented_by([Limit.fixed_min(0)]))
        self.assertEqual(chosen.scales[0].ticks[0].to_float(), 0)

    def test_level_values_are_named_among_many_axes_with_the_most_ticks(self):
        axes = [Axis(-9.4, 27.6, 0, level=0), Axis(3, 88, 0, level=52.37)] * 10
        chosen = layout(Plot(400, max_ticks=2**63 - 1), axes)
        means = [Limit.level(index) for index in range(1, 20, 2)]
        self.assertEqual(chosen.level, Level.prevented_by([Limit.max_ticks] + means))

    def test_a_problem_is_an_exception(self):
        with self.assertRaisesRegex(Problem, "axis 0's low is above its high"):
            layout(Plot(260), [Axis(2, 1, 13)])

    def test_a_minimum_number_of_ticks(self):
        axes = [
            Axis(0, 1, 12, level=0, kind=Kind.count),
            Axis(0.012, 0.34, 12, level=0, kind=Kind.seconds),
        ]
        self.assertEqual(layout(Plot(400, 2, 100), axes).tick_count, 2)
        chosen = layout(Plot(400, min_ticks=5), axes)
        self.assertEqual(chosen.scales[1].labels, ["0", "100 ms", "200 ms", "300 ms", "400 ms"])
        with self.assertRaisesRegex(Problem, "min_ticks has to be at most max_ticks"):
            layout(Plot(400, max_ticks=6, min_ticks=7), axes)

    def test_every_kind_with_the_largest_min_ticks(self):
        most = sys.float_info.max
        axes = [Axis(-most, most, 0, level=0, kind=kind) for kind in Kind]
        self.check_rules(Plot(400, max_ticks=2**63 - 1, min_ticks=1000), axes)
