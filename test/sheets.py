#!/usr/bin/env python3
# Draws A0 sheets of 100 km surveys with the built program, $PROGRAM. Each scene makes its own
# survey, and most compare two sheets that overlap.
import math
import os
import subprocess

WEST_SHEET = "32450000,5899790,32450594,5900210"
EAST_SHEET = "32450555.55,5899801.3,32451150,5900221"


def beside_axis(x, offset):
    angle = math.atan(0.75 * math.cos(x / 200))
    east = 32_400_000 + x - offset * math.sin(angle)
    north = 5_900_000 + 150 * math.sin(x / 200) + offset * math.cos(angle)
    return f"{east:.3f} {north:.3f}"


def dike():
    lines = []
    for crest, toe in [(2, 18), (-2, -12)]:
        lines += ["slope", "crest"] + [f"{beside_axis(x, crest)} 5" for x in range(0, 100_001, 5)]
        lines += ["toe"] + [f"{beside_axis(x, toe)} 0" for x in range(0, 100_001, 8)]
    for x in range(0, 100_000, 100):
        corners = [(0, 6), (10, 6), (10, 9), (0, 9)]
        lines += ["label"] + [beside_axis(x + along, offset) for along, offset in corners]
    return lines


def mound():
    lines = ["slope"]
    for name, offset, step, height in [("crest", 2, 5, 5), ("toe", 12, 8, 0)]:
        stations = range(-offset, 100_001 + offset, step)
        edge = [beside_axis(x, offset) for x in stations]
        edge += [beside_axis(x, -offset) for x in reversed(stations)]
        edge.append(beside_axis(-offset, offset - 0.02))
        lines += [name] + [f"{place} {height}" for place in edge]
    return lines


def groyne():
    """Each edge stops halfway along a different flank."""
    lines = ["slope"]
    for name, offset, starts, height in [("crest", 2, (0, 50_000), 5), ("toe", 12, (50_000, 0), 0)]:
        edge = [(x, offset) for x in range(starts[0], 100_001 + offset, 2)]
        edge += [(x, -offset) for x in reversed(range(starts[1], 100_001 + offset, 2))]
        lines += [name] + [f"{32_400_000 + x} {5_900_000 + y} {height}" for x, y in edge]
    return lines


def mistyped_dike():
    """A crest point in the overlap loses a digit of its northing, which moves it 5,300 km."""
    lines = dike()
    at = lines.index(f"{beside_axis(50_570, 2)} 5")
    lines[at] = lines[at].replace(" 5", " ", 1)
    return lines


def pits():
    """There's one in the dike's first slope every 100 m."""
    lines = []
    for x in range(40, 99_900, 100):
        lines.append("slope")
        for name, inset, height in [("crest", 0, 3), ("toe", 3, 0)]:
            (start, end), (near, far) = (x + inset, x + 20 - inset), (6 + inset, 14 - inset)
            corners = [(start, near), (end, near), (end, far), (start, far), (start, near)]
            lines += [name] + [f"{beside_axis(*corner)} {height}" for corner in corners]
    return lines


def ramps():
    """One with heights crosses the dike's first slope every 100 m."""
    lines = []
    for x in range(20, 99_900, 100):
        corners = [(0, 2, 5), (10, 2, 5), (50, 18, 0), (40, 18, 0)]
        lines += ["ramp"] + [f"{beside_axis(x + along, off)} {z}" for along, off, z in corners]
    return lines


def draw(lines, sheet, listed=(), more=()):
    """Returns the plan's left and right columns, and each row as a number."""
    options = ["-", "--scale", "500", "--dpi", "600", "--sheet", sheet, "--out", "plan.pbm"]
    run = subprocess.run(
        [os.environ["PROGRAM"]] + options + list(more),
        input="\n".join(lines).encode(),
        stdout=subprocess.PIPE,
        check=True,
        timeout=60,
    )
    assert run.stdout.decode().splitlines() == list(listed), run.stdout
    with open("plan.pbm", "rb") as file:
        _, comment, size, pixels = file.read().split(b"\n", 3)
    left, top = int(comment.split()[-3]), int(comment.split()[-1])
    width, height = map(int, size.split())
    stride = (width + 7) // 8
    assert len(pixels) == stride * height
    rows = {
        top + y: int.from_bytes(pixels[y * stride : (y + 1) * stride], "big") >> (-width % 8)
        for y in range(height)
    }
    return left, left + width, rows


def draw_matching_sheets(lines, listed=(), more=()):
    """Expects the two sheets to match where they overlap, and returns the west one."""
    west, east = (draw(lines, sheet, listed, more) for sheet in (WEST_SHEET, EAST_SHEET))
    (_, west_end, west_rows), (east_start, east_end, east_rows) = west, east
    overlap = (1 << (west_end - east_start)) - 1
    black = 0
    for y in west_rows.keys() & east_rows.keys():
        shared = west_rows[y] & overlap
        assert shared == east_rows[y] >> (east_end - west_end), f"row {y} differs"
        black += bin(shared).count("1")
    assert black > 100_000, f"the overlap has only {black} black pixels"
    return west


def expect_crosses(plain, marked, spacing):
    """At this scale a meter is 6000/127 pixels, and an arm is 47 long and 3 wide."""
    (left, right, rows), (_, _, marked_rows) = plain, marked
    assert marked[:2] == (left, right) and marked_rows.keys() == rows.keys()

    def near_lines(start, end, reach):
        steps = range(start * 127 // 6000 // spacing - 1, end * 127 // 6000 // spacing + 2)
        lines = [step * spacing * 6000 // 127 for step in steps]
        near = {line + offset for line in lines for offset in range(-reach, reach + 1)}
        return {pixel for pixel in near if start <= pixel < end}

    wide, thin = (sum(1 << (right - 1 - x) for x in near_lines(left, right, r)) for r in (47, 1))
    on_line, near_line = (near_lines(min(rows), max(rows) + 1, reach) for reach in (1, 47))
    for y, row in rows.items():
        crosses = wide if y in on_line else thin if y in near_line else 0
        assert marked_rows[y] == row | crosses, f"row {y} has the wrong crosses"


def test_plain_slopes():
    for survey in [dike(), mound(), groyne()]:
        draw_matching_sheets(survey)


def test_closest_grid():
    """The east sheet's west border is 0.55 m past a grid line, so arms reach into it."""
    survey, grid = dike(), ["--grid", "5"]
    draw_matching_sheets(survey, more=grid)
    unlabeled = survey[: survey.index("label")]
    expect_crosses(draw(unlabeled, EAST_SHEET), draw(unlabeled, EAST_SHEET, more=grid), 5)


def test_mistyped_point():
    draw_matching_sheets(mistyped_dike())


def test_mistyped_point_among_ramps():
    """Its millions of pairs mustn't take too long."""
    draw(mistyped_dike() + ramps(), WEST_SHEET)


def test_ramp_that_covers_the_crown():
    """The crests' lines hide the ramp's, and the pixels that the ticks give up for it."""
    crown = [beside_axis(x, 2) for x in range(0, 100_001, 5)]
    crown += [beside_axis(x, -2) for x in range(100_000, -1, -5)]
    west = draw_matching_sheets(dike() + ["ramp"] + crown)
    assert west == draw(dike(), WEST_SHEET), "the ramp has changed the ticks"
    with_heights = dike() + ["ramp"] + [f"{corner} 5" for corner in crown]
    assert west == draw(with_heights, WEST_SHEET), "the ramp's heights have changed the ticks"


def test_pits_in_either_order():
    west = draw_matching_sheets(dike() + pits())
    assert west == draw(pits() + dike(), WEST_SHEET), "the order of the slopes has changed the plan"


def test_berm_road_with_a_mistyped_height():
    berm = [f"{beside_axis(x, 10)} {30 if x == 70_075 else 3}" for x in range(0, 100_001, 5)]
    berm += [f"{beside_axis(x, 13)} 3" for x in range(100_000, -1, -5)]
    place = " ".join(f"{float(number):.2f}" for number in beside_axis(70_075, 10).split())
    listed = [f"ramp berm: up to 25.00 m above slope 1 at {place}"]
    draw_matching_sheets(dike() + ["ramp berm"] + berm + ramps(), listed)


test_plain_slopes()
test_closest_grid()
test_mistyped_point()
test_mistyped_point_among_ramps()
test_ramp_that_covers_the_crown()
test_pits_in_either_order()
test_berm_road_with_a_mistyped_height()
