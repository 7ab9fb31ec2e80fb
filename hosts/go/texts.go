// Prints a step, some ticks, some limits and a problem, which should match hosts/texts.txt.
package main

import (
	"errors"
	"fmt"

	"stet/gridlines"
)

func must[T any](value T, err error) T {
	if err != nil {
		panic(err)
	}
	return value
}

type printable interface {
	ToText() (string, error)
	Text() (string, error)
}

func show(value printable) {
	text := must(value.ToText())
	if text != must(value.Text()) || text != fmt.Sprint(value) {
		panic("the ways to print " + text + " differ")
	}
	fmt.Println(text)
}

func axis(low, high, level float64) gridlines.Axis {
	axis := gridlines.DefaultAxis(low, high, 12)
	axis.Level = &level
	return axis
}

func main() {
	plot := gridlines.DefaultPlot(400)
	units := []gridlines.Axis{axis(0.012, 0.34, 0), axis(1.2e9, 7.3e9, 0)}
	units[0].Kind, units[1].Kind = gridlines.KindSeconds, gridlines.KindBytes
	scales := must(gridlines.LayoutOf(plot, units)).Scales
	seconds, bytes := scales[0], scales[1]
	show(seconds.Step)
	for _, tick := range seconds.Ticks {
		show(tick)
	}
	show(bytes.Ticks[len(bytes.Ticks)-1])

	top := 1013.0
	capped := []gridlines.Axis{axis(41, 143, 0), axis(1005, 1012, 0)}
	capped[1].FixedMax = &top
	withMean := []gridlines.Axis{axis(41, 143, 0), axis(-9.4, 27.6, 0), axis(3, 88, 52.37)}
	for _, axes := range [][]gridlines.Axis{capped, withMean} {
		level := must(gridlines.LayoutOf(plot, axes)).Level
		for _, limit := range level.(gridlines.LevelPreventedBy).Value {
			show(limit)
		}
	}

	plot.MaxTicks = 2
	var problem gridlines.Problem
	if _, err := gridlines.LayoutOf(plot, withMean); errors.As(err, &problem) {
		show(problem)
	}
}
