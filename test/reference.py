#!/usr/bin/env python3
"""A second version of the simulation, which works out the exact figures that the tests expect.

It shares no code with the page. It prints each figure, and fails if the test file that it names
doesn't quote it. Run it from the project's top, or by `stet test --scripts`.
"""
import math
import sys
from functools import lru_cache
from pathlib import Path
from typing import NamedTuple

WEEKS, STUDIES = 40, 5000
USELESS, WORKING = 0, 1
EARLY_WIN, FINAL_WIN, GIVEN_UP, LOST = OUTCOMES = range(4)
WINS = EARLY_WIN, FINAL_WIN
MASK = 2**64 - 1


def uniforms(seed):
    """Blackman and Vigna's xoshiro256**, seeded by SplitMix64, as numbers from 0 up to 1."""
    state = []
    for _ in range(4):
        seed = (seed + 0x9E3779B97F4A7C15) & MASK
        mixed = (seed ^ seed >> 30) * 0xBF58476D1CE4E5B9 & MASK
        mixed = (mixed ^ mixed >> 27) * 0x94D049BB133111EB & MASK
        state.append(mixed ^ mixed >> 31)
    a, b, c, d = state
    while True:
        word = b * 5 & MASK
        yield (((word << 7 | word >> 57) * 9 & MASK) >> 11) / 2**53
        shifted = b << 17 & MASK
        c ^= a
        d ^= b
        b ^= c
        a ^= d
        c ^= shifted
        d = (d << 45 | d >> 19) & MASK


def standard_error(week):
    """Of the difference between two arms, which each gain five patients a week, in minutes."""
    return math.sqrt(2 * 60**2 / (5 * week))


@lru_cache(maxsize=None)
def studies(batch, drug):
    """Each study maps a week to its z-score, in hundredths and rounded down."""
    draws = uniforms(2 * batch + drug)
    signal = (20 if drug == WORKING else 0) / standard_error(1)
    made = []
    for _ in range(STUDIES):
        total, scores = 0, {}
        for week in range(1, WEEKS + 1):
            radius = math.sqrt(-2 * math.log(1 - next(draws)))
            total += signal + radius * math.cos(math.tau * next(draws))
            scores[week] = math.floor(100 * total / math.sqrt(week))
        made.append(scores)
    return made


class Plan(NamedTuple):
    """Each part maps the week of a look to a score. A look may have no floor."""

    thresholds: dict
    floors: dict = {}


def every(gap, threshold=196):
    return Plan({week: threshold for week in range(WEEKS, 0, -gap)})


def five_looks(thresholds, floors=()):
    """Any floors go to the looks in order, from the first."""
    weeks = [8, 16, 24, 32, 40]
    return Plan(dict(zip(weeks, thresholds)), dict(zip(weeks, floors)))


def endings(plan, drug, batch=0):
    """Each study's outcome if every floor is obeyed, and the week in which it ends."""
    thresholds, floors = plan
    ends = []
    for study in studies(batch, drug):
        win = min((week for week in thresholds if study[week] >= thresholds[week]), default=None)
        dip = min((week for week in floors if study[week] < floors[week]), default=None)
        if dip and dip < (win or WEEKS):
            ends.append((GIVEN_UP, dip))
        elif win:
            ends.append((EARLY_WIN if win < WEEKS else FINAL_WIN, win))
        else:
            ends.append((LOST, WEEKS))
    return ends


def outcomes(plan, drug, batch=0, first=STUDIES):
    """How many studies have each of the four outcomes."""
    ends = [outcome for outcome, _ in endings(plan, drug, batch)[:first]]
    return [ends.count(outcome) for outcome in OUTCOMES]


def wins(plan, drug, batch=0, first=STUDIES):
    counts = outcomes(plan, drug, batch, first)
    return counts[EARLY_WIN] + counts[FINAL_WIN]


def by_look(plan, drug, counted):
    """How many studies end at each look with one of the counted outcomes."""
    weeks = [week for outcome, week in endings(plan, drug) if outcome in counted]
    return [weeks.count(week) for week in sorted(plan.thresholds)]


def false_alarms(plan, batch=0):
    """Floors don't bind, so this alone counts as if they were all overruled."""
    return wins(Plan(plan.thresholds), USELESS, batch)


def rates(plan, batch=0):
    """The counts of false alarms, missed effects and early answers."""
    early, _, given_up, lost = outcomes(plan, WORKING, batch)
    return false_alarms(plan, batch), given_up + lost, early


def average_weeks(plan, drug, batch=0):
    return sum(week for _, week in endings(plan, drug, batch)) / STUDIES


def goals_met(plan):
    alarms, missed, _ = rates(plan)
    return [alarms <= 125, missed <= 600, average_weeks(plan, WORKING) <= 27, average_weeks(plan, USELESS) <= 25]


def shift_needed(plan):
    """Steps down from a plan that's far too strict, where the page searches by halves."""
    looks = plan.thresholds.items()
    margins = [max(study[week] - threshold for week, threshold in looks) for study in studies(0, USELESS)]
    shift = 400
    while sum(margin >= shift - 1 for margin in margins) <= STUDIES / 40:
        shift -= 1
    return shift


def checksum(batch):
    total = 0
    for study in studies(batch, USELESS) + studies(batch, WORKING):
        for score in study.values():
            total = (31 * total + score) % 1_000_000_007
    return total


def percent(count):
    return f"{(count + 2) // 5 / 10:.1f}%"


def interval(count):
    """Wilson's, as the two roots of his quadratic."""
    rate, spread = count / STUDIES, 1.96**2 / STUDIES
    a, b, c = 1 + spread, -2 * rate - spread, rate**2
    low, high = ((-b + sign * math.sqrt(b * b - 4 * a * c)) / (2 * a) for sign in (-1, 1))
    return f"{100 * low:.1f} to {100 * high:.1f}%"


def lengths(plan, batch=0):
    """The time to an answer, and the time on a useless pill."""
    return [f"{average_weeks(plan, drug, batch):.1f} wk" for drug in [WORKING, USELESS]]


def gauges(plan):
    alarms, missed, _ = rates(plan)
    return texts([percent(alarms), percent(missed), *lengths(plan)])


def table_row(plan, batch):
    cells = [f"{percent(count)} ({interval(count)})" for count in rates(plan, batch)]
    return " ".join(cells + lengths(plan, batch))


def overruled_and_obeyed(plan, batch=0):
    overruled, obeyed = false_alarms(plan, batch), wins(plan, USELESS, batch)
    return f"overruled: {percent(overruled)} ({overruled}). They’re {percent(obeyed)} ({obeyed}) if"


def z(score):
    return f"{score / 100:.2f}".replace("-", "−")


def path(study, weeks):
    return "".join(f"L{week} {-study[week]}" for week in weeks)


def texts(items):
    return "[" + ", ".join(f'"{item}"' for item in items) + "]"


def counts_text(counts):
    return texts(f"{count:,}" for count in counts)


NAIVE, SINGLE, POCOCK, WEEKLY = every(8), every(40), every(8, 241), every(1)
OBRIEN_FLEMING = five_looks([456, 323, 263, 228, 204])
HAYBITTLE_PETO = five_looks([329, 329, 329, 329, 196])
WITH_FLOORS = five_looks([456, 323, 263, 228, 204], floors=[-100, 0, 50, 100])
PRESETS = [NAIVE, SINGLE, POCOCK, OBRIEN_FLEMING, HAYBITTLE_PETO, WITH_FLOORS]
ALL_GOALS_MET = five_looks([301, 271, 251, 231, 216], floors=[-100, 0, 50, 100])
TYPED = Plan({14: 280, 20: 260, 26: 245, 32: 230, 40: 215})
TEMPTING = 3061

# A page test gets the same random numbers on every run, so these are the sealed batches that it opens.
FIRST_SEALED, SECOND_SEALED = 330_359_801, 1_118_999_270


def rule_figures():
    useless, working = studies(0, USELESS), studies(0, WORKING)
    yield "rules/study", str([useless[0][week] for week in range(1, 5)])
    yield "rules/batch", f"== {useless[0][40]} and batch.working[4999].score(40) == {working[-1][40]}"
    yield "rules/batch", str([checksum(batch) for batch in range(3)])
    yield "rules/stops", str(by_look(NAIVE, USELESS, WINS))
    yield "rules/stops", f"wins() == {wins(NAIVE, USELESS)}"
    yield "rules/presets", str([wins(preset, USELESS) for preset in PRESETS])
    for plan in [POCOCK, WITH_FLOORS]:
        for name, count in zip(["false_alarms", "missed_effects", "early_answers"], rates(plan)):
            yield "rules/report", f"{name}() == Estimate {{ count: {count},"
    yield "rules/report", f"== {average_weeks(POCOCK, WORKING)}"
    yield "rules/report", f"false_alarms_if_obeyed() == Estimate {{ count: {wins(WITH_FLOORS, USELESS)},"
    for threshold in [196, 500, 244]:
        yield "rules/tuning", f"{threshold}), practice) == {shift_needed(every(8, threshold))}"
    yield "rules/goals", ", ".join(str(goals_met(preset)).lower() for preset in PRESETS)
    for batch, is_blind in [(1, "false"), (2, "true")]:
        first, second = wins(POCOCK, USELESS, batch), wins(OBRIEN_FLEMING, USELESS, batch)
        yield "rules/ledger", f"[({first}, true), ({second}, {is_blind})]"


def trial_figures():
    study = studies(0, USELESS)[TEMPTING]
    for week in [1, 3, 14, 30, 31, 32, 40]:
        minutes = f"{round(study[week] / 100 * standard_error(week)):+} min".replace("-", "−")
        p_value = math.erfc(abs(study[week]) / 100 / math.sqrt(2))
        p_text = "< 0.05" if 0.0495 <= p_value < 0.05 else f"{p_value:.3f}"
        yield "trial/stage", texts([f"{week} of 40", 10 * week, minutes, p_text])
    yield "trial/stage", f"M0 0{path(study, [1, 2, 3])}"
    yield "trial/stage", path(study, [39, 40])
    yield "trial/stage", f"You stopped at z = {z(study[14])}."
    yield "trial/stage", f"You gave up at z = {z(study[15])}."
    yield "habit/chapter", f"You stopped at z = {z(study[21])}."
    yield "trial/stage", f"ending at z = {z(study[40])}."
    yield "trial/stage", f"(5.3 - {z(study[10])})"


def habit_figures():
    useless = studies(0, USELESS)
    winning_weeks = [week if outcome in WINS else None for outcome, week in endings(WEEKLY, USELESS)]
    counts = [wins(every(gap), USELESS) for gap in [40, 20, 10, 5, 1]]
    once, often, weekly = counts[0], counts[3], counts[4]
    yield "opening", f"{wins(WEEKLY, USELESS, first=100)} were declared a success."
    yield "habit/chapter", texts(map(percent, counts))
    yield "habit/chapter", str([count / 50 for count in counts])
    yield "habit/chapter", f"rate of {percent(weekly)} (95% interval {interval(weekly)})"
    yield "habit/chapter", f"(Pace.once, {once}), (Pace.often, {often}), (Pace.weekly, {weekly})"
    yield "habit/chapter", f'"M0 0{path(useless[15], range(1, winning_weeks[15] + 1))}"'
    for plan in [WEEKLY, SINGLE]:
        yield "habit/chapter", f'path.won")) == {wins(plan, USELESS, first=120)}'
    habit = useless[TEMPTING][14]
    own = wins(every(1, habit), USELESS)
    yield "habit/chapter", f"z ≥ {z(habit)} would crown an estimated {percent(own)}"
    yield "habit/chapter", texts([own])
    close = wins(every(1, useless[TEMPTING][16]), USELESS)
    yield "habit/chapter", f"{close} false victories, with an interval of {interval(close)}"
    yield "habit/chapter", f"z ≥ {z(useless[TEMPTING][16])} would crown an estimated {percent(close)}"
    for week in [17, 18, 20, 21]:
        yield "habit/chapter", f"({week}, {wins(every(1, useless[TEMPTING][week]), USELESS)}, "
    yield "habit/wall", f"weekly.size == {weekly}"
    yield "habit/wall", f"once.size == {once}"
    yield "habit/wall", str(by_look(every(10), USELESS, WINS))
    yield "habit/wall", texts([counts[2]])
    for index in [0, 4, TEMPTING]:
        yield "habit/wall", f"Study {index + 1:,} was crowned in week {winning_weeks[index]}"
    yield "habit/wall", f"Study 128 ran to the end without a win, at z = {z(useless[127][40])}."


def design_figures():
    for plan in [NAIVE, POCOCK, OBRIEN_FLEMING, WITH_FLOORS, ALL_GOALS_MET]:
        yield "design/gauges", gauges(plan)
    yield "design/gauges", overruled_and_obeyed(WITH_FLOORS)
    alarms, missed, early = rates(NAIVE)
    yield "design/gauges", f"crowned (95% interval {interval(alarms)})"
    yield "design/gauges", f"missed (95% interval {interval(missed)})"
    yield "design/gauges", f"{percent(early)} of those trials"
    for drug, won, lost in [(USELESS, "crowned", "dropped"), (WORKING, "found", "missed")]:
        labels = [f"{won} early", f"{won} at the end", "given up", f"{lost} at the end"]
        for count, label in zip(outcomes(NAIVE, drug), labels):
            yield "design/outcomes", f'"{count:,} {label}"'
    for plan in [SINGLE, WITH_FLOORS]:
        yield "design/outcomes", counts_text(outcomes(plan, USELESS) + outcomes(plan, WORKING))
    yield "design/schedule", gauges(TYPED)
    for drug in [USELESS, WORKING]:
        yield "design/schedule", counts_text(by_look(OBRIEN_FLEMING, drug, WINS))
        yield "design/schedule", counts_text(by_look(WITH_FLOORS, drug, [GIVEN_UP]))
    for floor in [0, 1]:
        plan = Plan({20: 280, 40: 198}, floors={20: floor})
        yield "design/schedule", counts_text(outcomes(plan, drug)[GIVEN_UP] for drug in [USELESS, WORKING])
    yield "design/draft", f"Raised the thresholds by {z(shift_needed(NAIVE))}."
    yield "design/draft", f"Lowered the thresholds by {z(-shift_needed(Plan({20: 400, 40: 300})))}."
    yield "design/draft", overruled_and_obeyed(Plan({20: 297, 40: 197}, floors={20: 247}))
    for plan in [NAIVE, POCOCK]:
        yield "design/board", str((wins(plan, USELESS, first=60), wins(plan, WORKING, first=60)))
    for drug, name in [(USELESS, "useless"), (WORKING, "working")]:
        given_up = outcomes(Plan({2: 500, 40: 196}, floors={2: 0}), drug, first=60)[GIVEN_UP]
        yield "design/board", f'.{name} path:not([d*=L3])")) == {given_up}'


def judging_figures():
    tuned = every(8, 196 + shift_needed(NAIVE))
    for sealed, practice in zip(rates(tuned, FIRST_SEALED), rates(tuned)):
        yield "judging/chapter", (
            f"{percent(sealed)} {sealed:,} of 5,000, with a 95% interval of {interval(sealed)}. "
            f"On the practice batch it was {percent(practice)}."
        )
    for pill, sealed, practice in zip(["works", "does nothing"], lengths(tuned, FIRST_SEALED), lengths(tuned)):
        yield "judging/chapter", f"{sealed} On average, if the pill {pill}. On the practice batch it was {practice}."
    leaning = five_looks([225] * 5, floors=[100] * 4)
    for plan in [NAIVE, leaning]:
        yield "judging/chapter", texts([*map(percent, rates(plan, FIRST_SEALED)), *lengths(plan, FIRST_SEALED)])
    yield "judging/chapter", overruled_and_obeyed(leaning, FIRST_SEALED)
    yield "judging/chapter", f"{rates(leaning, FIRST_SEALED)[1]:,} of 5,000"
    for batch in [FIRST_SEALED, SECOND_SEALED]:
        yield "judging/chapter", f"Sealed batch {batch:,} was opened"
        yield "judging/chapter", f'figures(tab)[0] == "{percent(false_alarms(POCOCK, batch))}"'
    for batch, thresholds in [(FIRST_SEALED, [196, 230, 235, 250]), (SECOND_SEALED, [235, 241])]:
        for threshold in thresholds:
            yield "judging/chapter", f"shows_false_alarms(tab, {false_alarms(every(8, threshold), batch)})"
    for plan in [POCOCK, OBRIEN_FLEMING, WITH_FLOORS]:
        yield "judging/scoreboard", table_row(plan, FIRST_SEALED)
    for name, plan in [("Pocock", POCOCK), ("O’Brien–Fleming", OBRIEN_FLEMING)]:
        yield "judging/scoreboard", f"{name} {percent(false_alarms(plan, SECOND_SEALED))} "


def kept_figures():
    alarms, missed, _ = rates(NAIVE, FIRST_SEALED)
    for count in [alarms, missed, *(false_alarms(plan, SECOND_SEALED) for plan in [POCOCK, HAYBITTLE_PETO])]:
        yield "judging/bench", f"estimated {percent(count)} {count} of"
    for plan in [NAIVE, POCOCK, WITH_FLOORS]:
        yield "judging/bench", table_row(plan, SECOND_SEALED)
    yield "judging/bench", overruled_and_obeyed(WITH_FLOORS, SECOND_SEALED)


def example_figures():
    """README.md's example, which app.tests follows."""
    tuned = every(8, 196 + shift_needed(NAIVE))
    with_floor = Plan(tuned.thresholds, floors={16: 0})
    for plan in [NAIVE, tuned, with_floor]:
        yield "app", gauges(plan)
    yield "app", texts(map(percent, rates(with_floor, FIRST_SEALED)[:2]))


def main():
    missing = 0
    chapters = [trial_figures, habit_figures, design_figures, judging_figures, kept_figures]
    for figures in [rule_figures, *chapters, example_figures]:
        for module, figure in figures():
            source = Path(f"site/src/{module}.tests").read_text(encoding="utf-8")
            is_quoted = figure in " ".join(source.split())
            missing += not is_quoted
            print(f"{'ok' if is_quoted else 'MISSING':8}{module}.tests: {figure}")
    return 1 if missing else 0


if __name__ == "__main__":
    sys.exit(main())
