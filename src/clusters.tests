// Which fixtures are drawn as one. How they look and are labeled is in src/captions.tests.
import ./samples { foot, inch, mark, plot_of }

// Each drawn fixture on a 60 foot pipe, as (pounds, position).
fn drawn_fixtures(fixtures: [(Int, Int)]) -> List<(Int, Int)> {
  plot_of(60 * foot, [0, 60 * foot], fixtures).clusters().map(it => (it.pounds.units / 100, it.at))
}

test "on a 60 foot pipe, fixtures are drawn as one if they're less than six inches apart" {
  (first, too_near, just_clear) = (mark(`5'-2 1/2"`), mark(`5'-8 7/16"`), mark(`5'-8 1/2"`))
  expect drawn_fixtures([(35, first), (78, too_near)]) == [(113, too_near)]
  expect drawn_fixtures([(35, first), (78, just_clear)]) == [(78, just_clear), (35, first)]
}

test "fixtures a foot apart on that pipe stay separate, whatever hangs between them" {
  (first, last) = (mark(`5'-2 1/2"`), mark(`6'-2 1/2"`))
  expect drawn_fixtures([(35, first), (78, each(first..=last)), (18, last)]).size >= 2
}

test "a fixture joins the nearest drawn one, or the heavier of two that are equally near" {
  (first, midway, last) = (mark(`5'-2 1/2"`), mark(`5'-5 5/8"`), mark(`5'-8 3/4"`))
  expect drawn_fixtures([(100, first), (5, midway + 1), (35, last)]) == [(100, first), (40, last)]
  expect drawn_fixtures([(35, first), (5, midway), (100, last)]) == [(105, last), (35, first)]
}

test "a long, tight row shows along its length" {
  row = List.filled_by(600, i => (1, 5 * foot + inch * i))
  expect drawn_fixtures(row).map(((_, at)) => at)
    == List.filled_by(100, i => 5 * foot + 6 * inch * i)
}
