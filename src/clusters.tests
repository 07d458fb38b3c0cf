// Which fixtures are drawn as one. How they look and are labeled is in src/captions.tests.
import server/scenarios
import ./main { expect_report }
import ./samples { foot, inch, mark, plot_of }

// Each drawn fixture on a 60 foot pipe, as (pounds, position).
fn drawn_fixtures(fixtures: [(Int, Int)]) -> List<(Int, Int)> {
  find(plot_of(60 * foot, [0, 60 * foot], fixtures)).map(it => (it.pounds.units / 100, it.at))
}

test "on a 60 foot pipe, fixtures are drawn as one if they're less than six inches apart" {
  (first, too_near, just_clear) = (mark(`5'-2 1/2"`), mark(`5'-8 7/16"`), mark(`5'-8 1/2"`))
  expect drawn_fixtures([(35, first), (78, too_near)]) == [(113, too_near)]
  expect drawn_fixtures([(35, first), (78, just_clear)]) == [(78, just_clear), (35, first)]
}

test "fixtures a foot apart on that pipe stay separate, whatever hangs between them" {
  (first, last) = (mark(`5'-2 1/2"`), mark(`6'-2 1/2"`))
  expect drawn_fixtures([(35, first), (78, each(first..=last)), (18, last)]).size >= 2
}

test "a fixture joins the nearest drawn one, or the heavier of two that are equally near" {
  (first, midway, last) = (mark(`5'-2 1/2"`), mark(`5'-5 5/8"`), mark(`5'-8 3/4"`))
  expect drawn_fixtures([(100, first), (5, midway + 1), (35, last)]) == [(100, first), (40, last)]
  expect drawn_fixtures([(35, first), (5, midway), (100, last)]) == [(105, last), (35, first)]
}

test "a long, tight row shows along its length" {
  row = List.filled_by(600, i => (1, 5 * foot + inch * i))
  expect drawn_fixtures(row).map(((_, at)) => at)
    == List.filled_by(100, i => 5 * foot + 6 * inch * i)
}

// ---- The report still has every fixture ----

test "the report counts each of the fixtures at one position" with scenarios {
  plot = """
    length: 20'-0"
    section: 1-1/2 sch40 steel
    line: 500 lb at 2'-0"
    line: 500 lb at 18'-0"
    fixture: 20 lb at 10'-0"
    fixture: 20 lb at 10'-0"
    fixture: 20 lb at 10'-0"
    fixture: 30 lb at 5'-0"
    """
  report = """
    Pipe         20'-0" of 1.900 x 0.145 in steel, 2.721 lb/ft
    Total load   144.42 lb, from the pipe and 4 fixtures

    Line  Name  Position   Tension     Rating  Used
       1        2'-0"     81.59 lb  500.00 lb   17%
       2        18'-0"    62.84 lb  500.00 lb   13%

    Tensions     144.43 lb in all (rounded up, so at most 0.02 lb over the load)
    Peak stress  13,488 psi at 10'-0"; yield is 30,000 psi
    Lowest point 1.66 in below level, near 9'-10"

    """
  expect_report(plot, report)
}

test "the report uses the true positions of fixtures that are drawn as one" with scenarios {
  plot = """
    length: 60'
    section: 1-1/2 sch40 steel
    line: 500 lb at 5'
    line: 500 lb at 17'
    line: 500 lb at 30'
    line: 500 lb at 43'
    line: 500 lb at 55'
    fixture: 35 lb at 24'-1"
    fixture: 78 lb at 24'
    """
  report = """
    Pipe         60'-0" of 1.900 x 0.145 in steel, 2.721 lb/ft
    Total load   276.26 lb, from the pipe and 2 fixtures

    Line  Name  Position    Tension     Rating  Used
       1        5'-0"      20.97 lb  500.00 lb    5%
       2        17'-0"     93.36 lb  500.00 lb   19%
       3        30'-0"    110.20 lb  500.00 lb   23%
       4        43'-0"     19.25 lb  500.00 lb    4%
       5        55'-0"     32.51 lb  500.00 lb    7%

    Tensions     276.29 lb in all (rounded up, so at most 0.05 lb over the load)
    Peak stress  9,866 psi at 24'-0"; yield is 30,000 psi
    Lowest point 0.56 in below level, near 23'-8"

    """
  expect_report(plot, report)
}
