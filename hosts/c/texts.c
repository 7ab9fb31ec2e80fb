// Prints a step, some ticks, some limits and a problem, which should match hosts/texts.txt.
#include <assert.h>
#include <stdio.h>

#include "gridlines.h"

static void print(gridlines_Text text) {
  printf("%.*s\n", (int)text.size, text.data);
  gridlines_drop_Text(&text);
}

static gridlines_Axis axis(double low, double high, double level) {
  return (gridlines_Axis){.low = low, .high = high, .label_height = 12, .level = {true, level}};
}

static gridlines_LayoutOrProblem layout(int max_ticks, const gridlines_Axis *axes, size_t count) {
  gridlines_Plot plot = {.height = 400, .label_spacing = 2, .max_ticks = max_ticks, .min_ticks = 2};
  return gridlines_layout(&plot, (gridlines_AxisSlice){axes, count});
}

static void print_limits(gridlines_LayoutOrProblem chosen) {
  assert(chosen.kind == gridlines_LayoutOrProblem_ok);
  assert(chosen.ok.level.kind == gridlines_Level_prevented_by);
  gridlines_LimitList limits = chosen.ok.level.prevented_by;
  for (size_t at = 0; at < limits.size; at++) print(gridlines_Limit_to_text(&limits.data[at]));
  gridlines_drop_Layout(&chosen.ok);
}

int main(void) {
  gridlines_Axis units[] = {axis(0.012, 0.34, 0), axis(1.2e9, 7.3e9, 0)};
  units[0].kind = gridlines_Kind_seconds;
  units[1].kind = gridlines_Kind_bytes;
  gridlines_LayoutOrProblem chosen = layout(100, units, 2);
  assert(chosen.kind == gridlines_LayoutOrProblem_ok);
  gridlines_Scale seconds = chosen.ok.scales.data[0], bytes = chosen.ok.scales.data[1];
  print(gridlines_Number_to_text(&seconds.step));
  for (size_t at = 0; at < seconds.ticks.size; at++) {
    print(gridlines_Number_to_text(&seconds.ticks.data[at]));
  }
  print(gridlines_Number_to_text(&bytes.ticks.data[bytes.ticks.size - 1]));
  gridlines_drop_Layout(&chosen.ok);

  gridlines_Axis capped[] = {axis(41, 143, 0), axis(1005, 1012, 0)};
  capped[1].fixed_max = (gridlines_F64OrNone){true, 1013};
  print_limits(layout(100, capped, 2));

  gridlines_Axis with_mean[] = {axis(41, 143, 0), axis(-9.4, 27.6, 0), axis(3, 88, 52.37)};
  print_limits(layout(100, with_mean, 3));

  gridlines_LayoutOrProblem refused = layout(2, with_mean, 3);
  assert(refused.kind == gridlines_LayoutOrProblem_failed);
  print(gridlines_Problem_to_text(&refused.failed));
  gridlines_drop_Problem(&refused.failed);
}
