"""Prints a step, some ticks, some limits and a problem, which should match hosts/texts.txt."""
from stet_gridlines import Axis, Kind, Plot, Problem, layout


def show(value):
    assert value.to_text() == value.text() == str(value)
    print(value.to_text())


def axis(low, high, level, **options):
    return Axis(low, high, 12, level=level, **options)


units = [axis(0.012, 0.34, 0, kind=Kind.seconds), axis(1.2e9, 7.3e9, 0, kind=Kind.bytes)]
seconds, memory = layout(Plot(400), units).scales
for number in [seconds.step, *seconds.ticks, memory.ticks[-1]]:
    show(number)

capped = [axis(41, 143, 0), axis(1005, 1012, 0, fixed_max=1013)]
with_mean = [axis(41, 143, 0), axis(-9.4, 27.6, 0), axis(3, 88, 52.37)]
for axes in [capped, with_mean]:
    for limit in layout(Plot(400), axes).level._0:
        show(limit)

try:
    layout(Plot(400, max_ticks=2), with_mean)
except Problem as problem:
    show(problem)
