#!/usr/bin/env python3
"""Exports a large map from the built program, and checks the board against plain trigonometry."""
import json, math, random
import xml.etree.ElementTree as xml

from typist import type_into_program

EYE = 3001.6
EARTH_RADIUS = 6_371_000 * 7 / 6
SVG = "{http://www.w3.org/2000/svg}"
ROOF_COLORS = {"#ba8448", "#96662c"}
rng = random.Random(1)


def somewhere(bearing, near, far, low, high):
    distance, angle = rng.uniform(near, far), math.radians(bearing)
    return round(distance * math.sin(angle)), round(distance * math.cos(angle)), rng.randint(low, high)


def saved(spot):
    return dict(zip(["east_cm", "north_cm", "height_cm"], (100 * meters for meters in spot)))


def polar(spot):
    """Returns the bearing in radians, the distance and the height above the eye."""
    distance = math.hypot(spot[0], spot[1])
    return math.atan2(spot[0], spot[1]), distance, spot[2] - EYE - distance**2 / (2 * EARTH_RADIUS)


def ridge_hides(a, b, summit):
    a_side, b_side = (end[1] * math.sin(end[0] - summit[0]) for end in (a, b))
    if a_side * b_side > 0:
        return False
    a_depth, b_depth = (end[1] * math.cos(end[0] - summit[0]) for end in (a, b))
    along = a_side / (a_side - b_side)
    depth, up = a_depth + along * (b_depth - a_depth), a[2] + along * (b[2] - a[2])
    return 0 < depth < summit[1] and up / depth >= summit[2] / summit[1]


def peak_hides(peak, summit):
    turn = summit[0] - peak[0]
    depth, up = peak[1] / math.cos(turn), peak[2] - abs(peak[1] * math.tan(turn))
    return 0 < depth < summit[1] and up / depth >= summit[2] / summit[1]


peaks = [somewhere(rng.uniform(0, 360), 15_000, 90_000, 4000, 8800) for _ in range(1000)]
ridges = [
    [somewhere(start + 2 * i, 8000, 40_000, 3000, 4500) for i in range(6)]
    for start in (rng.uniform(0, 360) for _ in range(200))
]
with open("large.json", "w") as file:
    json.dump({
        "title": "Large",
        "viewpoints": [{"name": "Top", "spot": saved((0, 0, 3000)), "arc": {"facing": 0, "width": 340}}],
        "peaks": [
            {"names": {"local": f"हिमाल {i}", "visitor": f"Peak <{i}>"}, "spot": saved(spot)}
            for i, spot in enumerate(peaks)
        ],
        "lines": [{"kind": "ridge", "name": "R", "points": list(map(saved, ridge))} for ridge in ridges],
    }, file)

# After this turn of 5°, the view begins at 195°.
type_into_program("large.json", b".x\rq")
with open("large.json", encoding="utf-8") as file:
    assert json.load(file)["viewpoints"][0]["arc"]["facing"] == 5

summits = list(map(polar, peaks))
pieces = [(polar(a), polar(b)) for ridge in ridges for a, b in zip(ridge, ridge[1:])]
visible = sorted(
    ((math.degrees(summit[0]) - 195) % 360, i)
    for i, summit in enumerate(summits)
    if not any(ridge_hides(a, b, summit) for a, b in pieces)
    and not any(peak_hides(other, summit) for other in summits)
)
expected = [[f"हिमाल {i}", f"Peak <{i}>", f"{peaks[i][2]:,} m"] for turn, i in visible if turn <= 340]
board = xml.parse("board-top.svg")
labels = board.findall(f"{SVG}g")
assert 50 < len(expected) < 900, "the map should have plenty of both visible and hidden peaks"
assert [[text.text for text in label.findall(f"{SVG}text")] for label in labels] == expected

# The names run from left to right, and each one's dot is at its own summit's bearing.
sky = board.findall(f"{SVG}rect")[1]
centers = [int(label.find(f"{SVG}text").get("x")) for label in labels]
assert all(a < b for a, b in zip(centers, centers[1:]))
for label, (turn, i) in zip(labels, visible):
    column = int(label.find(f"{SVG}circle").get("cx")) - int(sky.get("x"))
    assert column == math.floor(turn / 340 * int(sky.get("width"))), f"Peak <{i}>"

# With 200 roofs added and then left out, the land keeps its place, and what they hide isn't named.
roofs = [
    [somewhere(start + i, 300, 400, 3005, 3060) for i in range(2)]
    for start in (rng.uniform(0, 360) for _ in range(200))
]
with open("large.json", encoding="utf-8") as file:
    village = json.load(file)
village["lines"] += [{"kind": "roof", "name": "R", "points": list(map(saved, roof))} for roof in roofs]
with open("village.json", "w") as file:
    json.dump(village, file)

type_into_program("village.json", b"x\ryx\t\x15roofless\t\x15no\rq")
with open("village.json") as file:
    assert file.read() == json.dumps(village)


def crests(svg):
    """Returns the color and place of each point along the top of a painted shape."""
    shapes = [(shape.get("fill"), shape.get("points").split()) for shape in svg.findall(f"{SVG}polygon")]
    return {(color, point) for color, points in shapes for point in points[: len(points) // 2 - 1]}


usual, roofless = xml.parse("board-top.svg"), xml.parse("roofless.svg")
assert {color for color, _ in crests(usual) - crests(roofless)} == ROOF_COLORS
assert not any(color in ROOF_COLORS for color, _ in crests(roofless))
named = [
    f"हिमाल {i}"
    for turn, i in visible
    if turn <= 340 and not any(ridge_hides(polar(a), polar(b), summits[i]) for a, b in roofs)
]
assert 0 < len(named) < len(expected), "the roofs should hide some of the peaks"
assert [label.find(f"{SVG}text").text for label in roofless.findall(f"{SVG}g")] == named
