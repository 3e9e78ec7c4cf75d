// Where months fall along a timeline, in percent of its width.
import ./months { Month }
import ./runs { Run, Stretch }

// It starts in January of `first_year`, and has a tick every `step` years.
pub data Axis { first_year: Int, year_count: Int, step: Int } where year_count > 0 and step > 0

// The shortest axis that starts on a round year and has room for both months.
pub fn covering(first: Month, last: Month) -> Axis {
  claim result.first_year * 12 <= min(first, last)
  claim max(first, last) < (result.first_year + result.year_count) * 12

  (from, to) = (months.year_of(min(first, last)), months.year_of(max(first, last)))
  step = step_for(to - from)
  first_year = from - from % step
  Axis { first_year, year_count: to - first_year + 1, step }
}

table step_for(years: Int) -> Int {
  0..=7     => 1
  8..=15    => 2
  16..=39   => 5
  40..=79   => 10
  80..=159  => 20
  160..=399 => 50
  else      => 200
}

pub spec fn Axis.has(self, month: Int) -> Bool {
  @first_year <= month / 12 < @first_year + @year_count
}

// The stretches to draw, which are those that reach onto the axis.
pub fn Axis.shown(self, run: Run) -> List<Stretch> {
  claim every stretch in result { run.stretches.has(stretch) }
  claim every month: Month {
    if @has(month) { result.any(stretch => stretch.has(month)) == run.has(month) }
  }

  run.stretches.filter(
    it => months.year_of(it.last) >= @first_year
      and months.year_of(it.first) < @first_year + @year_count
  )
}

pub fn Axis.ticks(self) -> List<Int> {
  List.filled_by(@year_count.ceil_div(@step), index => @first_year + index * @step)
}

// Where a month begins. One that's off the axis is put at its edge.
pub fn Axis.percent(self, month: Int) -> F64 {
  length = @year_count * 12
  F64((month - @first_year * 12).clamp(0, length)) * 100.0 / F64(length)
}

pub fn Axis.width(self, stretch: Stretch) -> F64 {
  @percent(stretch.last + 1) - @percent(stretch.first)
}

pub fn Axis.step_width(self) -> F64 { F64(@step) * 100.0 / F64(@year_count) }

test "an axis starts on a round year and ends with the last one" {
  axis = covering(1993 * 12 + 4, 2009 * 12)
  expect axis.ticks() == [1990, 1995, 2000, 2005]
  expect axis.percent(1995 * 12) == 25.0 and axis.step_width() == 25.0
  expect axis.width(Stretch { first: 2000 * 12, last: 2000 * 12 + 11 }) == 5.0
  expect axis.width(Stretch { first: 1900 * 12, last: months.latest }) == 100.0
}

test "a stretch is drawn just when it has some width" (first: Month, last: Month) {
  axis = covering(first, last)
  (start, end) = (axis.first_year * 12, (axis.first_year + axis.year_count) * 12)
  for month in [start - 1, start, end - 1, end].filter_map(it => Month.of(it)) {
    run = runs.between(month, month)
    expect axis.shown(run) == run.stretches.filter(it => axis.width(it) > 0.0)
    expect axis.shown(run).size == Int(start <= month < end)
  }
}
